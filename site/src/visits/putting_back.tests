// The button "Put her back".
import shading { direction, vec2 }
import test_tabs { becomes_true, css, wait }
import ../desert/outlook
import ../desert/staging { forager_44, hopeless_spot }
import ../looking {
  Visit, is_magenta, is_sand, is_silver, put_back, searching, too_hot, visit_paused_at_her_turn,
}

with test_tabs

fn whole_card(visit: Visit) -> List<Text> { visit.tab.texts(css("aside")) }

// Plays until she's indoors, and gives what her card said that she did on the way.
fn play_her_in(visit: Visit) -> List<Text> {
  visit.tab.click("Pause")
  var doings = List<Text>()
  expect becomes_true(60s, () => {
    doing = visit.tab.texts(css("aside p"))[0]
    if doings.last() != doing { doings.push(doing) }
    doing == "Resting in the nest"
  })

  doings[..doings.size - 1]
}

test "a drag is undone by one press, which is only offered once she's let go" {
  set_time_limit(720s)
  visit = Visit(width: 960, height: 600)
  (tab, her) = (visit.tab, visit.twin.foragers[forager_44])
  tab.click("Pause")
  before = tab.screen()
  visit.tap(her.place())
  expect not tab.is_visible(put_back)

  visit.point_at(her.place())
  tab.pointer_down()
  visit.point_at(hopeless_spot)
  expect not tab.is_visible(put_back) and not tab.is_visible(too_hot)
  tab.pointer_up()
  visit.draw_frame()
  expect visit.blue_round(hopeless_spot - her.sum(), 60) > 30

  tab.click(put_back)
  visit.draw_frame()
  expect tab.screen() == before
  expect is_silver(visit.color_at(vec2(85, 53) - direction(her.heading) * 3.3))
  for home in [hopeless_spot - her.sum(), vec2(0, 0)] { expect visit.blue_round(home, 60) == 0 }

  expect play_her_in(visit) == ["Looking for food", "Running home with nothing"]
  expect tab.is_visible("11:55:45")
  tab.click("Hurry")
  expect becomes_true(3m, () => tab.is_visible("Dawn"))
  expect tab.is_visible("522 morsels brought home")
}

test "the keys put her back without using the tool, and the focus stays in the card" {
  set_time_limit(360s)
  var visit = visit_paused_at_her_turn()
  tab = visit.tab
  visit.carry_in_both(forager_44, visit.twin.foragers[forager_44].place() + vec2(0, 90))
  expect visit.outlook() == "Faints in 38 s"
  some(:foreseen(course)) =
    outlook.of(visit.twin, forager_44) else panic("her outlook gives no time")
  way = [course.way[60], course.way[120], course.way[course.ticks()] + vec2(4, 0)]
  visit.draw_frame()
  expect way.all(place => is_magenta(visit.color_at(place)))

  tab.click("Plant")
  for _ in 0..12 {
    if not tab.is_focused(put_back) { tab.press("tab") }
  }

  expect tab.is_focused(put_back)
  tab.press(each("enter", "space"))
  expect tab.is_focused(css("aside")) and not tab.is_visible(put_back)
  expect visit.error_rows().is_empty() and visit.outlook() == ""
  expect tab.texts(css("[aria-pressed=true]")) == ["Plant", ""]
  expect tab.attribute("Pause", "aria-pressed") == "true"

  // The nest is where the old view puts it.
  visit.draw_frame()
  expect not way.any(place => is_magenta(visit.color_at(place)))
  expect visit.shows_nest()

  expect play_her_in(visit).last() == "Running home with nothing"
  expect tab.is_visible("11:55:45")

  // A stalk at the crosshairs would be green by now, and would shade the sand round the nest.
  visit.draw_frame()
  expect visit.color_at(vec2(2, 0)).g < visit.color_at(vec2(2, 0)).r + 30
  expect List.filled_by(8, k => visit.color_at(direction(F32(k) * 0.8) * 12)).count(is_sand) >= 4
}

test "one press undoes two carries, and the next is counted afresh" {
  set_time_limit(180s)
  var visit = Visit(width: 1280, height: 800)
  visit.tab.click("Pause")
  visit.tab.click("Hurry")
  (start, before) = (visit.twin.foragers[forager_44].place(), whole_card(visit))
  visit.drag(start, start + vec2(0, 40))
  visit.drag(start + vec2(0, 40), start + vec2(30, 40))
  expect visit.error_rows()[3] == "50 steps"

  visit.tab.click(put_back)
  expect whole_card(visit) == before and visit.tab.attribute("Hurry", "aria-pressed") == "true"

  visit.drag(start, start - vec2(20, 0))
  expect visit.tab.is_visible(put_back) and visit.error_rows()[1] == "20 west, 0 south"
  expect visit.outlook() == "Likely to find the nest"
}

test "a press clears an error of one step" {
  set_time_limit(180s)
  visit = Visit(width: 1280, height: 800)
  visit.tab.click("Pause")
  (start, before) = (visit.twin.foragers[forager_44].place(), whole_card(visit))
  visit.drag(start, start + vec2(0, 40))
  visit.drag(start + vec2(0, 40), start + vec2(0, 0.5))
  expect visit.error_rows()[3] == "1 step"
  visit.tab.click(put_back)
  expect whole_card(visit) == before
}

test "the button goes while a carried ant is held, even without a drag" {
  set_time_limit(180s)
  var visit = Visit()
  visit.carry_in_both(forager_44, vec2(-70, 60))
  visit.tab.pointer_down()
  expect not visit.tab.is_visible(put_back) and not visit.tab.is_visible(too_hot)
  visit.tab.pointer_up()
  expect visit.tab.is_visible(put_back)
}

test "a finger's tap on a carried ant doesn't press the button that then appears under it" {
  set_time_limit(180s)
  var visit = Visit(width: 320, height: 568, has_touch_screen: true)
  tab = visit.tab
  tab.click("Pause")
  visit.carry_in_both(forager_44, visit.camera.place_at(vec2(215, 240)))
  button = tab.bounding_box(put_back)
  expect button.x < 215.0 < button.x + button.width and button.y < 240.0 < button.y + button.height

  tab.click("Stop following")
  tab.finger_down(css("canvas"), 215.0, 240.0)
  tab.finger_up()
  wait(1s)
  expect tab.is_visible(put_back)
  tab.tap(put_back)
  expect not tab.is_visible(put_back)
}

test "the card says when she's too hot to put back, until shade has cooled her" {
  set_time_limit(360s)
  var visit = Visit(width: 1280, height: 800)
  tab = visit.tab
  visit.carry_in_both(forager_44, hopeless_spot)
  visit.skip_in_both_until(world => world.foragers[forager_44].activity == :searching)
  expect tab.is_visible(put_back) and not tab.is_visible(too_hot)

  visit.skip_in_both_until(world => world.foragers[forager_44].activity == :fainted)
  expect tab.is_visible(too_hot) and not tab.is_visible(put_back)

  tab.click("Shade")
  visit.tap(visit.twin.foragers[forager_44].place())
  wait(3s)
  tab.click("Pause")
  tab.click(put_back)
  expect play_her_in(visit) == ["Running home with nothing"]
}

// ## After a whirlwind

// Follows Forager 22 through her ride, and pauses on the very tick on which she's set down.
fn pause_both_as_she_lands(edit visit: Visit) {
  visit.skip_in_both_until(world => world.wind?.rider == 21)
  expect visit.tab.is_visible("11:56:02")
  visit.follow(21)
  visit.tab.set_frame_rate(30)
  while visit.tab.is_visible("In the air, counting nothing") {
    expect not visit.tab.is_visible(put_back) and not visit.tab.is_visible(too_hot)
    wait(1s / 30)
  }

  visit.tab.set_frame_rate(5)
  visit.tab.click("Pause")
  while visit.twin.wind?.rider == 21 { visit.twin.tick() }
  expect visit.tab.is_visible("11:56:04") and visit.error_rows()[3] == "34 steps"
}

test "a whirlwind's ride can be undone once she has landed" {
  set_time_limit(360s)
  var visit = Visit(width: 1280, height: 800)
  pause_both_as_she_lands(edit visit)
  visit.put_back_in_both(21)
  expect visit.twin.foragers[21].place().map(shading.round) == vec2(-47, 65)
  expect visit.tab.texts(css("dd"))[0] == "47 west, 65 south"
  expect not play_her_in(visit).has(searching) and visit.tab.is_visible("11:56:19")
}

test "a whirlwind takes an ant that has been put back, just as it would have" {
  set_time_limit(360s)
  var visit = Visit(width: 1280, height: 800)
  visit.skip_in_both_until(world => world.day.clock() == "11:56:00")
  visit.tab.click("Pause")
  visit.carry_in_both(21, visit.twin.foragers[21].place() + vec2(0, 90))
  visit.put_back_in_both(21)
  visit.tab.click("Pause")

  pause_both_as_she_lands(edit visit)
  expect play_her_in(visit).has(searching) and visit.tab.is_visible("11:56:24")
}
