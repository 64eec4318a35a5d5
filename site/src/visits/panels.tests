// Presses that are aimed at a panel, and so mustn't reach the sand.
import shading { Vec2, vec2 }
import test_tabs { BrowserTab, css, wait }
import ../desert/staging { forager_44, hopeless_spot }
import ../looking { Visit, middle_of, put_back, visit_at_her_faint }

with test_tabs

// Presses whatever is at this pixel of the window.
fn press_at(tab: BrowserTab, pixel: Vec2, by_finger: Bool = false) {
  top = css(if tab.count(css("dialog")) > 0 { "dialog" } else { "body" })
  box = tab.bounding_box(top)
  (x, y) = (F64(pixel.x) - box.x, F64(pixel.y) - box.y)
  if by_finger {
    tab.finger_down(top, x, y)
    tab.finger_up()
  } else {
    tab.point_at(top, x, y)
    tab.pointer_down()
    tab.pointer_up()
  }
}

fn left_edge_of(tab: BrowserTab, target: Str) -> Vec2 {
  vec2(F32(tab.bounding_box(target).x).ceil() + 1, middle_of(tab, target).y.round())
}

// The frond is over a fainted ant, so her card tells if it's moved.
fn visit_shaded_ant() -> Visit {
  visit = visit_at_her_faint(width: 960, height: 600)
  visit.tab.click("Pause")
  visit.tab.click("Shade")
  visit.tap(visit.twin.foragers[forager_44].place())
  visit
}

// If the frond has left her, this puts it back. It then waits for any press to be forgotten.
fn has_frond_moved(visit: Visit) -> Bool {
  has_moved = visit.outlook() != "Still out in 2 minutes"
  wait(600ms)
  if has_moved { visit.tap(visit.twin.foragers[forager_44].place()) }
  has_moved
}

test "a double click on the button puts her back, and leaves the shade as it was" {
  set_time_limit(360s)
  var visit = Visit(width: 960, height: 600)
  tab = visit.tab
  tab.click("Pause")
  visit.carry_in_both(forager_44, hopeless_spot)
  (tool, count) = each(("Shade", 1), ("Plant", 8))
  tab.click(tool)
  spots = List.filled_by(count, k => vec2(F32(k * 20 - 150), 50))
  for spot in spots { visit.tap(spot) }

  // The card hides the sand under the button, but these colors are the canvas's own.
  button = middle_of(tab, put_back)
  places = (spots + [visit.camera.place_at(button)]).map(spot => spot + vec2(2, 0))
  tab.click("Stop following")
  before = visit.colors_at(places)
  visit.follow(forager_44)

  tab.double_click(put_back)
  expect tab.texts(css("dd"))[0] == "85 east, 53 south" and visit.error_rows().is_empty()
  tab.click("Stop following")
  expect visit.colors_at(places) == before

  wait(1s)
  press_at(tab, button)
  expect visit.colors_at(places).last() != before.last()
}

test "two quick taps of a finger on the button leave the card on her, and a later one doesn't" {
  set_time_limit(180s)
  var visit = Visit(width: 320, height: 568, has_touch_screen: true)
  tab = visit.tab
  tab.click("Pause")
  visit.carry_in_both(forager_44, hopeless_spot)
  button = middle_of(tab, put_back)
  for _ in 0..2 { press_at(tab, button, by_finger: true) }
  expect tab.is_visible("Forager 44") and not tab.is_visible(put_back)

  wait(1s)
  press_at(tab, button, by_finger: true)
  expect tab.is_visible("Forager 21")
}

test "no click or double click on a panel takes the frond off a fainted ant" {
  set_time_limit(360s)
  visit = visit_shaded_ant()
  tab = visit.tab
  for target in [css(".too-hot"), css("footer p")] {
    press_at(tab, middle_of(tab, target))
    expect visit.outlook() == "Still out in 2 minutes"
  }

  tab.click("About the ants")
  for _ in 0..2 { press_at(tab, vec2(60, 300)) }
  expect tab.count(css("dialog")) == 0 and visit.outlook() == "Still out in 2 minutes"

  tab.click("About the ants")
  tab.double_click("Back to the sand")
  expect tab.count(css("dialog")) == 0 and visit.outlook() == "Still out in 2 minutes"

  tab.double_click("Stop following")
  tab.click("1 ant needs shade!")
  expect visit.outlook() == "Still out in 2 minutes"
}

test "a press uses the tool just if it's not on a panel, nor in half a second and 20 pixels of one" {
  set_time_limit(720s)
  visit = visit_shaded_ant()
  (tab, by_finger) = (visit.tab, each(false, true))
  edges = [css("aside"), css("footer p"), css(".buttons")].map(panel => left_edge_of(tab, panel))

  // The dialog and the dimmed page are gone by the time of the second press.
  for k, first in edges + [vec2(480, 100), vec2(100, 300)] {
    for (delay, way, is_aimed_at_sand) in [
      (0ms, vec2(-19, 0), false), (480ms, vec2(-14, -14), false), (520ms, vec2(-19, 0), true),
      (0ms, vec2(-21, 0), true), (0ms, vec2(-15, -15), true),
    ] {
      if k >= edges.size { tab.press("?") }
      press_at(tab, first, by_finger: by_finger)
      if tab.count(css("dialog")) > 0 { tab.press("escape") }
      tab.press("3")
      expect visit.outlook() == "Still out in 2 minutes"

      wait(delay)
      press_at(tab, first + way)
      expect has_frond_moved(visit) == is_aimed_at_sand
    }
  }

  for words in [css(".clock"), css(".key")] {
    press_at(tab, middle_of(tab, words), by_finger: by_finger)
    expect has_frond_moved(visit)
  }
}

test "a drag goes on under the card, and a long press there is remembered from when it ends" {
  set_time_limit(360s)
  visit = visit_shaded_ant()
  (tab, her) = (visit.tab, visit.twin.foragers[forager_44].place())
  edge = left_edge_of(tab, css("aside"))
  visit.drag(her, visit.camera.place_at(edge + vec2(60, 0)))
  expect has_frond_moved(visit)

  tab.point_at(css("body"), F64(edge.x), F64(edge.y))
  tab.pointer_down()
  wait(1s)
  tab.pointer_up()
  press_at(tab, edge - vec2(10, 0))
  expect not has_frond_moved(visit)

  // A drag that begins on the card takes nothing with it onto the sand.
  tab.point_at(css("body"), F64(edge.x), F64(edge.y))
  tab.pointer_down()
  visit.point_at(vec2(0, 0))
  tab.pointer_up()
  expect not has_frond_moved(visit)
}

test "a pinch with one finger on a panel leaves the frond alone, whichever lands or moves" {
  set_time_limit(360s)
  visit = visit_shaded_ant()
  tab = visit.tab
  for panel in [css("aside"), css("footer p"), css(".buttons")] {
    edge = left_edge_of(tab, panel)
    (on_panel, on_sand) = (edge.to_f64(), (edge - 80).to_f64())
    for (first, second) in [(on_panel, on_sand), (on_sand, on_panel)] {
      for moving in [1, 2] {
        tab.finger_down(css("body"), first.x, first.y)
        tab.finger_down(css("body"), second.x, second.y, finger: 2)
        tab.finger_move(css("body"), 480.0, 100.0, finger: moving)
        tab.finger_up(finger: 2)
        tab.finger_up()
        expect not has_frond_moved(visit)
      }
    }
  }

  press_at(tab, vec2(480, 100), by_finger: true)
  expect has_frond_moved(visit)
}

test "a finger that's carrying an ant keeps her when another touches a panel" {
  set_time_limit(180s)
  visit = Visit()
  (tab, ant) = (visit.tab, visit.camera.pixel_of(visit.twin.foragers[1].place()).to_f64())
  tab.finger_down(css("canvas"), ant.x, ant.y)
  tab.finger_move(css("canvas"), ant.x - 40.0, ant.y)
  tab.finger_down(css("footer p"), 20.0, 8.0, finger: 2)
  tab.finger_up(finger: 2)
  expect tab.is_visible("In the air, counting nothing")
}
