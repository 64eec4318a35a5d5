// The page as a whole. Each of its parts has a file of tests in visits/.
import test_tabs { becomes_true, css, open_tab, wait }
import ./desert/staging { put_down }
import ./looking { Visit, fainted, is_sand, put_back }

with test_tabs

test "a browser with no GPU is told so" {
  expect open_tab("/").is_visible("This page needs a browser that has WebGPU.")
}

test "the picture comes back after the GPU is lost" {
  set_time_limit(180s)
  var visit = Visit()
  visit.tab.lose_gpu(missing_for: 1s)
  wait(3s)
  visit.look_in_both()
  expect is_sand(visit.color_at(vec2(-280, 150)))
}

test "the page explains itself" {
  tab = open_tab("/")
  tab.click("About the ants")
  expect tab.is_visible("Ants that count") and tab.has_text(css("dialog"), "Put her back")
  tab.click("Back to the sand")
  expect not tab.is_visible("Ants that count")
}

test "the page tells the time and the tally, and can be paused and hurried" {
  set_time_limit(180s)
  visit = Visit()
  tab = visit.tab
  tally = "{visit.twin.tally.gathered} morsels brought home"
  expect tab.texts(css(".readout p")) == ["11:55:32", "Sand at 57 °C", tally]

  tab.click("Pause")
  wait(3s)
  expect tab.is_visible("11:55:32")
  tab.press("p")
  wait(3s)
  expect tab.is_visible("11:55:35")
  tab.click("Hurry")
  wait(2s)
  expect tab.is_visible("11:55:43")
}

test "the clock stands still while the tab is hidden, and doesn't catch up afterward" {
  set_time_limit(180s)
  tab = Visit(width: 960, height: 600).tab
  tab.hide()
  wait(1m)
  tab.show()
  expect tab.is_visible("11:55:32")
  wait(2s)
  expect tab.is_visible("11:55:34")
}

test "a slow frame moves the clock by a quarter of a second at most" {
  set_time_limit(180s)
  tab = Visit(width: 960, height: 600).tab
  tab.set_frame_rate(1)
  wait(8s)
  expect tab.is_visible("11:55:34")
}

test "a blue night ends the noon, and the next one has its tally to beat" {
  set_time_limit(720s)
  var visit = Visit()
  visit.tab.click("Hurry")
  wait(146s)
  visit.look_in_both()
  sand = visit.color_at(vec2(-280, 150))
  expect sand.b > sand.r + 20 and sand.r < 70

  readout = visit.tab.texts(css(".readout p"))
  expect readout[0] == "Night"
  wait(4s)
  expect visit.tab.texts(css(".readout p")) == [
    "11:55:00",
    "Sand at 55 °C",
    "0 morsels brought home",
    "The best noon brought {readout[1].cut(' ').0}",
  ]
}

// A person takes a while to pause, and is slow to press each thing after that.
test "README.md's example saves an ant, whenever the viewer pauses" {
  set_time_limit(720s)
  (seconds, width, height) = each((1, 960, 600), (6, 1280, 800), (20, 960, 600), (75, 960, 600))
  var visit = Visit(width: width, height: height)
  tab = visit.tab
  for _ in 0..seconds * 5 { visit.skip_frame_in_both() }
  tab.click("Pause")

  id = visit.twin.foragers.find_where(
    worker => worker.activity == :returning and 30 < worker.place().length() < 150
  ) else panic("no ant is running home")
  start = visit.twin.foragers[id].place()
  visit.point_at(start)
  tab.pointer_down()
  var spot = copy start
  while not visit.outlook().starts_with("Faints in") {
    spot.x -= 25
    expect start.x - spot.x <= 150
    visit.point_at(spot)
  }

  tab.pointer_up()
  put_down(edit visit.twin, id, spot)

  tab.click("Pause")
  visit.skip_in_both_until(world => world.foragers[id].activity == :fainted)
  wait(10s)
  expect tab.is_visible(fainted) and not tab.is_visible(put_back)

  tab.click("Shade")
  visit.tap(visit.twin.foragers[id].place() + vec2(5, 5))
  expect becomes_true(5s, () => tab.is_visible(put_back))
  wait(5s)
  tab.click(put_back)
  expect becomes_true(10s, () => tab.is_visible("Resting in the nest"))
  expect tab.is_visible("Forager {visit.twin.foragers[id].number}")
}
