// The tools, with only a keyboard.
import shading { direction, vec2 }
import test_tabs { css }
import ../looking { Visit, is_silver, middle_of, visit_called_to_her }
import ../page/tools { Tool }

with test_tabs

// Moves the crosshairs by this many presses, each of 20 pixels.
fn aim(visit: Visit, right: Int, down: Int) {
  for _ in 0..right.abs() {
    visit.tab.press(if right > 0 { "shift+right" } else { "shift+left" })
  }

  for _ in 0..down.abs() {
    visit.tab.press(if down > 0 { "shift+down" } else { "shift+up" })
  }
}

test "the frond can be cast from the keyboard" {
  set_time_limit(180s)
  var visit = Visit()
  for key in ["tab", "3", "enter"] { visit.tab.press(key) }
  visit.look_in_both()
  for k in 0..8 { expect visit.color_at(direction(F32(k) * 0.8) * 24).r < 150 }
}

test "the keys use each tool at the crosshairs, just as a pointer would there" {
  set_time_limit(360s)
  var visit = Visit()
  tool = each(Tool.lift, :plant, :shade)
  visit.follow(37)
  visit.tab.focus(css("canvas"))
  visit.tab.press("{Int(tool) + 1}")

  // The crosshairs begin in the middle of the window. Forager 38 is hot, and near this place.
  aim(visit, 7, -5)
  place = visit.camera.place_at(vec2(460, 100))
  visit.tab.press("enter")
  match tool {
    :plant => visit.twin.shade.plant_or_pull(place)
    :shade => visit.twin.shade.frond = place
    :lift => {
      visit.twin.pick_up(place, 30 / visit.camera.scale())
      aim(visit, -20, 0)
      expect visit.tab.is_visible("In the air, counting nothing")
      visit.tab.press("space")
      visit.twin.carry_to(visit.camera.place_at(vec2(60, 100)))
      visit.twin.set_down()
    }
  }

  // Where she rests depends on where the shade is, and where she's drawn on where she was put down.
  visit.look_in_both_when(world => tool == :lift or world.foragers[37].activity == :cooling)
  worker = visit.twin.foragers[37]
  expect worker.ant.was_carried == (tool == :lift)
  expect visit.tab.is_visible("Cooling off") == (tool != :lift)
  expect visit.tab.is_visible("Forager 38")
  expect visit.tab.texts(css("dd"))[1] == "{worker.ant.reckoning.sum.steps()} steps away"
  if tool == :lift {
    expect is_silver(visit.color_at(worker.came_from - direction(worker.heading) * 3.3))
  }
}

test "the crosshairs show while the keys are on the sand, and an ant isn't left hanging from them" {
  set_time_limit(180s)
  visit = Visit()
  expect not visit.tab.is_visible(css(".crosshairs"))
  visit.tab.press("tab")
  expect visit.tab.is_visible(css(".crosshairs"))

  aim(visit, 7, -5)
  for key in ["enter", "left"] { visit.tab.press(key) }
  expect visit.tab.is_visible("In the air, counting nothing")
  visit.tab.press("tab")
  expect visit.tab.is_visible("Looking for food") and not visit.tab.is_visible(css(".crosshairs"))
}

test "an ant that the keys are holding doesn't lead the view on" {
  set_time_limit(180s)
  visit = Visit()
  visit.tab.click("Pause")
  visit.tab.focus(css("canvas"))
  aim(visit, 7, -5)
  visit.tab.press("enter")
  for _ in 0..8 { visit.tab.press("right") }
  at_the_edge = visit.error_rows()
  visit.tab.press("right")
  expect at_the_edge.size == 4 and visit.error_rows() == at_the_edge
}

test "Enter plants, pulls up and casts shade, and does so only once when it's held" {
  set_time_limit(360s)
  visit = visit_called_to_her()
  visit.tab.focus(css("canvas"))
  presses: List<(List<Text>, Text)> = [
    (["2", "enter"], "Still out in 2 minutes"),
    (["enter"], "Lost in 40 s"),
    (["3", "enter"], "Still out in 2 minutes"),
    (["c"], "Lost in 40 s"),
  ]
  for (keys, words) in presses {
    for key in keys { visit.tab.press(key) }
    expect visit.outlook() == words
  }

  visit.tab.press("2")
  visit.tab.key_down("enter")
  visit.tab.key_repeat("enter")
  visit.tab.key_up("enter")
  expect visit.outlook() == "Still out in 2 minutes"
}

test "Enter lets go of the keys' ant, and doesn't use a tool that has been chosen since" {
  set_time_limit(180s)
  visit = Visit(width: 960, height: 600)
  tab = visit.tab
  tab.click("Pause")
  tab.focus(css("canvas"))
  aim(visit, 6, 4)
  tab.press("enter")
  aim(visit, 0, 3)
  expect visit.card().starts_with("Forager 44: In the air, counting nothing")
  expect visit.error_rows() == ["Carried", "6 west, 39 south", "So she's out by", "40 steps"]

  for key in ["2", "enter"] { tab.press(key) }
  expect visit.card().starts_with("Forager 44: Looking for food")

  // A stalk would cast a shadow here, which clearing the shade would take away.
  places = [visit.camera.place_at(vec2(600, 440))]
  before = visit.appearance(places)
  tab.press("c")
  expect visit.appearance(places) == before
  tab.press("enter")
  expect visit.appearance(places) != before
}

test "the crosshairs stop at the window's edge, and come straight back from it" {
  set_time_limit(180s)
  visit = Visit(width: 960, height: 600)
  visit.tab.click("Pause")
  visit.tab.focus(css("canvas"))
  aim(visit, -30, 0)
  expect middle_of(visit.tab, css(".crosshairs")) == vec2(0, 300)
  aim(visit, 1, 0)
  expect middle_of(visit.tab, css(".crosshairs")) == vec2(20, 300)
}
