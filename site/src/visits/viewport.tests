// Moving the view, by hand and by the call for shade.
import shading { Vec2, direction, vec2 }
import test_tabs { becomes_true, css }
import extra/gestures
import ../desert/staging { forager_44, hopeless_spot }
import ../looking { Visit, is_clear_of_ants, is_sand, lost_card, middle_of, put_back }

with test_tabs

// The frond is a landmark here: its shadow fills 24 steps round this place, and ends before 35.
fn expect_frond_at(visit: Visit, place: Vec2) {
  ways = [vec2(1, 0), vec2(0, 1), vec2(-1, 0), vec2(0, -1)]
  colors = visit.colors_at(ways.map(way => place + way * 23) + ways.map(way => place + way * 35))
  expect colors[..4].all(color => color.r < 150) and colors[4..].all(is_sand)
}

// Drags the sand by this many pixels, from a corner where there's no ant.
fn drag_sand_in_both(edit visit: Visit, pixels: F32) {
  corner = vec2(480 - pixels / 2, 30)
  visit.drag(visit.camera.place_at(corner), visit.camera.place_at(corner + vec2(pixels, 0)))
  visit.camera.center.x -= pixels / visit.camera.scale()
}

test "dragging the sand moves the nest with it, and the wheel enlarges it" {
  set_time_limit(180s)
  var visit = Visit()
  visit.drag(vec2(-290, 0), vec2(-190, 40))
  visit.tab.scroll_by(css("canvas"), 0.0, -100.0)
  visit.look_in_both_when(world => is_clear_of_ants(world, vec2(0, 0)))

  // The wheel zooms about the middle of the window, which pushes the nest farther out.
  growth = F32(gestures.wheel(PointerEvent { dy: -100.0 }, always_zooms: true).scale)
  expect growth > 1.1 and visit.color_at(vec2(100, 40) * growth).r < 60
}

test "the wheel still zooms the view through the card and the hint" {
  set_time_limit(180s)
  var visit = Visit(width: 960, height: 600)
  visit.tab.click("Pause")
  visit.tab.click("Shade")
  visit.tap(vec2(60, 20))
  growth = F32(gestures.wheel(PointerEvent { dy: -100.0 }, always_zooms: true).scale)
  for panel in [css("aside"), css("footer p")] {
    visit.tab.scroll_by(panel, 0.0, -100.0)
    visit.camera.drag(middle_of(visit.tab, panel), middle_of(visit.tab, panel), growth, [])
  }

  expect_frond_at(visit, vec2(60, 20))
}

test "the view can be dragged out to a far ant, and stays there when she's put back" {
  set_time_limit(360s)
  var visit = Visit(width: 960, height: 600)
  visit.tab.click("Pause")
  visit.zoom_out_in_both()
  visit.carry_in_both(forager_44, vec2(-600, 0))
  for _ in 0..2 { drag_sand_in_both(edit visit, 300) }
  visit.camera.center = visit.twin.foragers[forager_44].place()

  landmark = visit.camera.center + vec2(0, 150)
  visit.tab.click("Shade")
  visit.tap(landmark)
  visit.draw_frame()
  expect visit.shows_nest()
  visit.tab.click(put_back)
  expect_frond_at(visit, landmark)
}

// ## The call for shade

test "the call for shade follows the ant with least time left, and only pans the view" {
  set_time_limit(360s)
  var visit = Visit(width: 1280, height: 800)
  visit.carry_in_both(forager_44, hopeless_spot)
  visit.tab.click("Stop following")
  visit.zoom_out_in_both()
  visit.tab.click("Plant")
  visit.skip_in_both_until(world => world.foragers.count(worker => worker.ant.heat == 176_000) == 2)
  expect visit.tab.is_visible("11:56:54")

  visit.tab.click("Pause")
  visit.tab.click("2 ants need shade!")
  expect visit.tab.is_visible("Forager 44") and visit.outlook() == "Lost in 1 s"
  expect visit.tab.texts(css("[aria-pressed=true]")) == ["Plant", ""]
  expect visit.tab.attribute("Pause", "aria-pressed") == "true"

  // She's red and in the middle, and the nest is where the old zoom puts it.
  her = copy visit.twin.foragers[forager_44]
  visit.draw_frame()
  visit.camera.center = her.place()
  body = visit.color_at(her.place() - direction(her.heading) * 3)
  expect body.r > body.g + 80
  expect visit.shows_nest()

  visit.tab.click("Pause")
  visit.skip_in_both_until(world => world.tally.lost == 1)
  expect visit.card() == lost_card
  visit.tab.press_in("1 ant needs shade!", "enter")
  expect visit.tab.is_visible("Forager 32") and visit.outlook() == "Lost in 39 s"
  expect visit.error_rows() == ["Carried", "19 west, 58 north", "So she's out by", "61 steps"]
}

// Forager 44 was put down this far due west. The page is paused as she faints, and has been asked
// to go to her.
fn visit_called_west(steps: F32) -> Visit {
  var visit = Visit(width: 960, height: 600)
  visit.zoom_out_in_both()
  visit.drag(vec2(-400, 280), vec2(-100, 280))
  visit.camera.center = vec2(-300, 0)
  visit.carry_in_both(forager_44, vec2(-steps, 0))
  visit.skip_in_both_until(world => world.foragers[forager_44].activity == :fainted)
  visit.tab.click("Pause")
  expect visit.tab.is_visible("11:56:15")
  visit.tab.click("1 ant needs shade!")
  visit.camera.center = visit.twin.foragers[forager_44].place()
  visit
}

fn expect_her_in_the_middle(visit: Visit) {
  her = visit.twin.foragers[forager_44]
  body = visit.colors_at([her.place() - direction(her.heading) * 3])[0]
  expect body.r > body.g + 80
}

test "the call for shade puts her in the middle of the window, however far out she lies" {
  set_time_limit(360s)
  (put_down, fell) = each((F32(500), vec2(-647, -61)), (F32(929), vec2(-1076, -61)))
  var visit = visit_called_west(put_down)
  expect (visit.camera.center - fell).length() < 1
  expect_her_in_the_middle(visit)

  visit.tab.press_in(css("canvas"), "right")
  for _ in 0..10 { visit.tab.press("+") }
  visit.camera.zoom = 6
  visit.tab.click("Shade")
  visit.tab.click("1 ant needs shade!")
  expect_her_in_the_middle(visit)
  visit.tap(visit.camera.center)
  expect visit.outlook() == "Still out in 2 minutes"
}

test "the view stays where she was lost, and can be dragged back from there" {
  set_time_limit(360s)
  var visit = visit_called_west(500)
  landmark = visit.camera.center + vec2(0, 150)
  visit.tab.click("Shade")
  visit.tap(landmark)
  visit.tab.click("Lift")
  visit.tab.click("Hurry")
  visit.tab.click("Pause")
  expect becomes_true(15s, () => visit.tab.is_visible("Lost to the heat"))
  visit.tab.click("Pause")
  expect_frond_at(visit, landmark)

  drag_sand_in_both(edit visit, -50)
  expect_frond_at(visit, landmark)
  for _ in 0..2 { drag_sand_in_both(edit visit, -220) }
  expect visit.camera.center.length() < 70
  visit.draw_frame()
  expect visit.shows_nest()
}
