// The tools, as a mouse or a finger uses them.
import shading { Vec2, direction, vec2 }
import test_tabs { css, wait }
import ../desert/staging { forager_44, hopeless_spot }
import ../looking { Visit, is_sand, is_silver, put_back, stalk_pixel, visit_called_to_her }

with test_tabs

test "the frond's shadow stays where it's dragged, until the shade is cleared" {
  set_time_limit(180s)
  var visit = Visit()
  (first, last) = (vec2(280, 40), vec2(-280, 40))
  visit.tab.click("Shade")
  visit.drag(first, last)
  visit.look_in_both()
  expect is_sand(visit.color_at(first))
  for k in 0..8 {
    expect visit.color_at(last + direction(F32(k) * 0.8) * 24).r < 150
  }

  visit.tab.click("Clear all shade")
  visit.look_in_both()
  expect is_sand(visit.color_at(last))
}

test "a lifted ant hangs under the pointer until she's let go" {
  set_time_limit(180s)
  var visit = Visit()
  cool = visit.twin.foragers.first_where(worker => 5000 < worker.ant.heat < 30_000)
  visit.point_at(cool?.place() else panic("no ant is cool"))
  visit.tab.pointer_down()
  visit.point_at(vec2(-280, 60))
  wait(2s)
  visit.look_in_both()
  expect is_silver(visit.color_at(vec2(-280, 60)))

  visit.tab.pointer_up()
  wait(1s)
  visit.look_in_both()
  expect not is_silver(visit.color_at(vec2(-280, 60)))
}

test "a right click uses no tool, and nor does an interrupted touch or a drag with Plant" {
  set_time_limit(360s)
  visit = visit_called_to_her()
  (tab, her) = (visit.tab, visit.camera.center)
  for tool in ["Shade", "Plant"] {
    tab.click(tool)
    visit.point_at(her)
    tab.right_click(css("canvas"))
    expect visit.outlook() == "Lost in 40 s"
  }

  tab.finger_down(css("canvas"), 480.0, 300.0)
  tab.cancel_touch()
  expect visit.outlook() == "Lost in 40 s"

  // The drag moves the view, so she's still under the pointer when it ends.
  end = visit.camera.place_at(vec2(580, 300))
  visit.drag(her, end)
  expect visit.outlook() == "Lost in 40 s"
  visit.tap(end)
  expect visit.outlook() == "Still out in 2 minutes"
}

test "an ant that a finger is carrying lands where she is when the touch is interrupted" {
  set_time_limit(180s)
  visit = Visit(width: 960, height: 600, has_touch_screen: true)
  tab = visit.tab
  tab.tap("Pause")
  from = visit.camera.pixel_of(visit.twin.foragers[forager_44].place()).to_f64()
  to = visit.camera.pixel_of(hopeless_spot).to_f64()
  tab.finger_down(css("canvas"), from.x, from.y)
  tab.finger_move(css("canvas"), to.x, to.y)
  tab.cancel_touch()
  expect visit.card().starts_with("Forager 44: Looking for food")
  expect visit.error_rows()[1] == "155 west, 67 south" and tab.is_visible(put_back)
}

// ## Watching an ant rest

const resting_pixel = vec2(890, 290)

// Forager 38 is resting at a stalk, two seconds after it was planted.
fn visit_resting_ant() -> Visit {
  visit = Visit(width: 1280, height: 800)
  visit.tab.click("Plant")
  visit.tap(visit.camera.place_at(stalk_pixel))
  visit.tab.click("Lift")
  wait(2s)
  expect visit.tab.is_visible("11:55:34")
  visit
}

fn expect_whole_rest(visit: Visit) {
  for body in ["39.0 °C", "37.8 °C", "36.7 °C"] {
    if body != "39.0 °C" { wait(1s) }
    expect visit.tab.texts(css("aside :is(h2, p)")) == ["Forager 38", "Cooling off"]
    expect visit.tab.texts(css("dd"))[..3] == ["123 east, 54 north", "135 steps away", body]
  }

  // She reaches 36 °C in a little over half a second.
  wait(600ms)
  expect visit.tab.is_visible("Cooling off") and visit.tab.texts(css("dd"))[2] == "36.0 °C"
  wait(200ms)
  expect visit.tab.is_visible("Looking for food")
}

test "a resting ant that's tapped stays until she's cool" {
  set_time_limit(180s)
  visit = visit_resting_ant()
  visit.tap(visit.camera.place_at(resting_pixel))
  expect_whole_rest(visit)
}

test "a long press that trembles is still only a look" {
  set_time_limit(180s)
  visit = visit_resting_ant()
  visit.point_at(visit.camera.place_at(resting_pixel))
  visit.tab.pointer_down()
  visit.point_at(visit.camera.place_at(resting_pixel + vec2(2, 1)))
  wait(2s)
  expect visit.tab.is_visible("Cooling off")
  visit.tab.pointer_up()
  expect_whole_rest(visit)
}

test "an ant that's resting at a stalk cools as fast when the frond comes over her" {
  set_time_limit(180s)
  visit = visit_resting_ant()
  visit.follow(37)
  visit.tab.click("Shade")
  visit.tap(visit.camera.place_at(stalk_pixel))
  expect_whole_rest(visit)
}

// ## Pinches

// Spreads two fingers and closes them again, which leaves the view as it was.
fn pinch(visit: Visit, place: Vec2) {
  (tab, first) = (visit.tab, visit.camera.pixel_of(place).to_f64())
  tab.finger_down(css("canvas"), first.x, first.y)
  tab.finger_down(css("canvas"), first.x + 50.0, first.y, finger: 2)
  tab.finger_move(css("canvas"), first.x + 70.0, first.y, finger: 2)
  tab.finger_move(css("canvas"), first.x + 50.0, first.y, finger: 2)
  tab.finger_up(finger: 2)
  tab.finger_up()
}

test "on a phone, the buttons fit, and a second finger makes the first let go of its ant" {
  set_time_limit(180s)
  var visit = Visit(width: 360, height: 700)
  tab = visit.tab
  buttons = tab.bounding_box(css(".buttons"))
  expect buttons.x >= 0.0 and buttons.x + buttons.width <= 360.0

  ant = visit.camera.pixel_of(visit.twin.foragers[1].place()).to_f64()
  tab.finger_down(css("canvas"), ant.x, ant.y)
  tab.finger_move(css("canvas"), ant.x + 40.0, ant.y)
  expect tab.is_visible("In the air, counting nothing")
  tab.finger_down(css("canvas"), 100.0, 450.0, finger: 2)
  expect tab.is_visible("Looking for food")
}

test "a pinch leaves the frond where it was" {
  set_time_limit(180s)
  var visit = Visit()
  visit.tab.click("Shade")
  visit.tap(vec2(-280, 40))
  pinch(visit, vec2(100, 0))
  visit.look_in_both()
  expect visit.color_at(vec2(-280, 40)).r < 150
}

test "a pinch that begins on an ant leaves the card on the one that was followed" {
  set_time_limit(180s)
  visit = Visit()
  pinch(visit, visit.twin.foragers[1].place())
  expect visit.tab.is_visible("Forager 44")
}

test "whatever the tool and wherever it begins, a pinch changes nothing that a tap would" {
  set_time_limit(360s)
  var visit = Visit()
  (frond, stalk, ant, sand) =
    (vec2(-280, 40), vec2(-150, 60), visit.twin.foragers[1].place(), vec2(150, 90))
  visit.tab.click("Pause")
  visit.tab.click("Shade")
  visit.tap(frond)
  visit.tab.click("Plant")
  visit.tap(stalk)

  places = [frond, stalk, ant, sand]
  for tool in ["Lift", "Plant", "Shade"] {
    visit.tab.click(tool)
    before = visit.appearance(places)
    for place in places { pinch(visit, place) }
    expect visit.appearance(places) == before

    on_ant = visit.camera.pixel_of(ant).to_f64()
    visit.tab.finger_down(css("canvas"), on_ant.x, on_ant.y)
    visit.tab.finger_up()
    expect visit.appearance(places) != before
  }
}
