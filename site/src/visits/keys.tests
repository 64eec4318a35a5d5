// The tools, with only a keyboard.
import shading { direction, vec2 }
import test_tabs { css }
import ../looking { Visit, is_silver }
import ../page/pointer { Tool }

with test_tabs

// Moves the crosshairs by this many presses, each of 20 pixels.
fn aim(visit: Visit, right: Int, down: Int) {
  for _ in 0..right.abs() {
    visit.tab.press(if right > 0 { "shift+right" } else { "shift+left" })
  }

  for _ in 0..down.abs() {
    visit.tab.press(if down > 0 { "shift+down" } else { "shift+up" })
  }
}

test "the frond can be cast from the keyboard" {
  set_time_limit(180s)
  var visit = Visit()
  for key in ["tab", "3", "enter"] { visit.tab.press(key) }
  visit.look_in_both()
  for k in 0..8 { expect visit.color_at(direction(F32(k) * 0.8) * 24).r < 150 }
}

test "the keys use each tool at the crosshairs, just as a pointer would there" {
  set_time_limit(360s)
  var visit = Visit()
  tool = each(Tool.lift, :plant, :shade)
  visit.follow(37)
  visit.tab.focus(css("canvas"))
  visit.tab.press("{Int(tool) + 1}")

  // The crosshairs begin in the middle of the window. Forager 38 is hot, and near this place.
  aim(visit, 7, -5)
  place = visit.camera.place_at(vec2(460, 100))
  visit.tab.press("enter")
  match tool {
    :plant => visit.twin.shade.plant_or_pull(place)
    :shade => visit.twin.shade.frond = place
    :lift => {
      visit.twin.pick_up(place, 30 / visit.camera.scale())
      aim(visit, -20, 0)
      expect visit.tab.is_visible("In the air, counting nothing")
      visit.tab.press("space")
      visit.twin.carry_to(visit.camera.place_at(vec2(60, 100)))
      visit.twin.set_down()
    }
  }

  // Where she rests depends on where the shade is, and where she's drawn on where she was put down.
  visit.look_in_both_when(world => tool == :lift or world.foragers[37].activity == :cooling)
  worker = visit.twin.foragers[37]
  expect worker.ant.was_carried == (tool == :lift)
  expect visit.tab.is_visible("Cooling off") == (tool != :lift)
  expect visit.tab.is_visible("Forager 38")
  expect visit.tab.texts(css("dd"))[1] == "{worker.ant.reckoning.sum.steps()} steps away"
  if tool == :lift {
    expect is_silver(visit.color_at(worker.came_from - direction(worker.heading) * 3.3))
  }
}

test "the crosshairs show while the keys are on the sand, and an ant isn't left hanging from them" {
  set_time_limit(180s)
  visit = Visit()
  expect not visit.tab.is_visible(css(".crosshairs"))
  visit.tab.press("tab")
  expect visit.tab.is_visible(css(".crosshairs"))

  aim(visit, 7, -5)
  for key in ["enter", "left"] { visit.tab.press(key) }
  expect visit.tab.is_visible("In the air, counting nothing")
  visit.tab.press("tab")
  expect visit.tab.is_visible("Looking for food") and not visit.tab.is_visible(css(".crosshairs"))
}

test "an ant that the keys are holding doesn't lead the view on" {
  set_time_limit(180s)
  visit = Visit()
  visit.tab.click("Pause")
  visit.tab.focus(css("canvas"))
  aim(visit, 7, -5)
  visit.tab.press("enter")
  for _ in 0..8 { visit.tab.press("right") }
  at_the_edge = visit.error_rows()
  visit.tab.press("right")
  expect at_the_edge.size == 4 and visit.error_rows() == at_the_edge
}
