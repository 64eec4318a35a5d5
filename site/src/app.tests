import shading { Vec2, direction }
import test_tabs { BrowserTab, TestColor, becomes_true, css, open_tab, wait }
import extra/gestures
import ./desert/food { Insect }
import ./desert/forager { Activity }
import ./desert/outlook
import ./page/pointer { Tool }
import ./rules/heat
import ./desert/staging { forager_44, hopeless_spot }
import ./looking {
  Visit, fainted, is_clear_of_ants, is_sand, is_silver, lost_card, put_back, searching, too_hot,
  visit_at_her_faint,
}

with test_tabs

test "the nest is a dark hole in the sand" {
  set_time_limit(180s)
  var visit = Visit()
  visit.look_in_both_when(world => is_clear_of_ants(world, vec2(0, 0)))
  expect visit.color_at(vec2(0, 0)).r < 60
  expect is_sand(visit.color_at(vec2(-280, 150)))
}

// This strip crosses a crest. Its ripples are averaged out.
test "a dune's dark side is far paler than shade, and has no edge" {
  set_time_limit(180s)
  var visit = Visit()
  visit.look_in_both()
  reds = List.filled_by(20, k => {
    List.filled_by(12, row => visit.color_at(vec2(F32(k * 8 - 300), F32(140 + row * 2))).r).sum()
      / 12
  })

  expect (reds.min() else 0) * 100 > (reds.max() else 0) * 93
  for k in 1..reds.size { expect (reds[k] - reds[k - 1]).abs() <= 6 }
}

test "the picture comes back after the GPU is lost" {
  set_time_limit(180s)
  var visit = Visit()
  visit.tab.lose_gpu(missing_for: 1s)
  wait(3s)
  visit.look_in_both()
  expect is_sand(visit.color_at(vec2(-280, 150)))
}

test "a browser with no GPU is told so" {
  expect open_tab("/").is_visible("This page needs a browser that has WebGPU.")
}

test "each cool ant is silver, and is drawn where it stands" {
  set_time_limit(180s)
  var visit = Visit()
  visit.look_in_both()
  cool =
    visit.twin.foragers.filter(worker => worker.ant.heat < 45_000 and worker.place().length() > 10)
  expect cool.size > 5
  for worker in cool {
    expect is_silver(visit.color_at(worker.came_from - direction(worker.heading) * 3.3))
  }
}

// The colors of the fresh marks of one kind, at a place where a dotted mark has a dot.
fn track_colors(visit: Visit, activity: Activity) -> List<TestColor> {
  fresh = visit.twin.tracks.marks.filter(mark => mark.activity == activity and 15 < mark.age < 75)
  fresh[..12].map(mark => visit.color_at(mark.from.mix(mark.to, 0.25)))
}

// A line is thinner than a pixel here, and ants and other lines cross it, so a few points miss.
test "outward tracks are dark, homeward ones are pale, and spirals are blue" {
  set_time_limit(180s)
  var visit = Visit()
  visit.look_in_both()
  expect track_colors(visit, :wandering).count(color => color.g < 125) >= 8
  expect track_colors(visit, :returning).count(color => color.b > 140) >= 8
  expect track_colors(visit, :searching).count(color => color.b > color.g + 15) >= 8
}

test "beetles are blue-green, moths have white wings, and locusts and morsels are green" {
  set_time_limit(180s)
  var visit = Visit()
  visit.look_in_both()
  for insect in Insect.all {
    of_kind = visit.twin.food.carcasses.filter(carcass => carcass.insect == insect)
    whole = of_kind.max_by(carcass => carcass.morsels) else panic("there's no {insect.name}")
    flank = vec2(0, if insect == :moth { 5 } else { 1.2 })
    color = visit.color_at(whole.at + flank.rotate(direction(whole.angle)))
    match insect {
      :beetle => expect color.b > color.r + 40
      :moth => expect color.b > 190
      :locust => expect color.g > color.r + 10
    }
  }

  porters = visit.twin.foragers.filter(worker => worker.has_morsel and worker.place().length() > 30)
  expect porters.size > 1
  for porter in porters {
    color = visit.color_at(porter.came_from + direction(porter.heading) * 5.7)
    expect color.g > color.r + 10
  }
}

test "a whirlwind raises pale dust where it is" {
  set_time_limit(180s)
  var visit = Visit()
  visit.look_in_both_when(world => world.wind?.strength() == 1)
  eye = visit.twin.wind?.at else panic("the look waited for a whirlwind")
  ring = List.filled_by(16, k => visit.color_at(eye + direction(F32(k) * 0.4) * 14))
  expect ring.count(color => color.b > 135) >= 6
}

// ## The controls

test "the page tells the time and the tally, and can be paused and hurried" {
  set_time_limit(180s)
  visit = Visit()
  tab = visit.tab
  tally = "{visit.twin.tally.gathered} morsels brought home"
  expect tab.texts(css(".readout p")) == ["11:55:32", "Sand at 57 °C", tally]

  tab.click("Pause")
  wait(3s)
  expect tab.is_visible("11:55:32")
  tab.press("p")
  wait(3s)
  expect tab.is_visible("11:55:35")
  tab.click("Hurry")
  wait(2s)
  expect tab.is_visible("11:55:43")
}

test "dragging the sand moves the nest with it, and the wheel enlarges it" {
  set_time_limit(180s)
  var visit = Visit()
  visit.drag(vec2(-290, 0), vec2(-190, 40))
  visit.tab.scroll_by(css("canvas"), 0.0, -100.0)
  visit.look_in_both_when(world => is_clear_of_ants(world, vec2(0, 0)))

  // The wheel zooms about the middle of the window, which pushes the nest farther out.
  growth = F32(gestures.wheel(PointerEvent { dy: -100.0 }, always_zooms: true).scale)
  expect growth > 1.1 and visit.color_at(vec2(100, 40) * growth).r < 60
}

test "a stalk grows where it's planted, and ants leave green tracks to it" {
  set_time_limit(180s)
  var visit = Visit()
  visit.tab.click("Stop following")
  visit.tab.click("Plant")
  visit.plant_in_both(vec2(130, -60))
  visit.look_in_both_when(world => world.shade.stalks[0].age > 70)
  expect visit.color_at(vec2(132, -60)).g > visit.color_at(vec2(132, -60)).r + 30
  expect track_colors(visit, :detouring).count(color => color.g > color.r - 10) >= 8
}

test "the frond's shadow stays where it's dragged, until the shade is cleared" {
  set_time_limit(180s)
  var visit = Visit()
  (first, last) = (vec2(280, 40), vec2(-280, 40))
  visit.tab.click("Shade")
  visit.drag(first, last)
  visit.look_in_both()
  expect is_sand(visit.color_at(first))
  for k in 0..8 {
    expect visit.color_at(last + direction(F32(k) * 0.8) * 24).r < 150
  }

  visit.tab.click("Clear all shade")
  visit.look_in_both()
  expect is_sand(visit.color_at(last))
}

test "the frond's shadow only falls on a fainted ant if it will save her" {
  set_time_limit(360s)
  visit = visit_at_her_faint(width: 960, height: 600)
  visit.tab.click("Pause")
  her = visit.twin.foragers[forager_44].place()
  middle = her + vec2(1, 1).normalize_or_zero() * 35

  // The stem points southeast, which is 0.94 radians.
  ways = List.filled_by(60, k => direction(1.1 + F32(k) * 0.1))
  (outside, inside) =
    (ways.map(way => middle + way * 34) + [her], ways.map(way => middle + way * 24))
  bare = visit.colors_at(outside + inside)

  visit.tab.click("Shade")
  visit.tap(middle)
  expect visit.outlook() == "Lost in 40 s"
  shaded = visit.colors_at(outside + inside)
  for k in 0..outside.size { expect shaded[k] == bare[k] }
  for k in outside.size..bare.size { expect shaded[k].r * 100 <= bare[k].r * 65 }

  visit.tap(her + vec2(1, 1).normalize_or_zero() * 30)
  expect visit.outlook() == "Still out in 2 minutes"
}

test "a lifted ant hangs under the pointer until she's let go" {
  set_time_limit(180s)
  var visit = Visit()
  cool = visit.twin.foragers.first_where(worker => 5000 < worker.ant.heat < 30_000)
  visit.point_at(cool?.place() else panic("no ant is cool"))
  visit.tab.pointer_down()
  visit.point_at(vec2(-280, 60))
  wait(2s)
  visit.look_in_both()
  expect is_silver(visit.color_at(vec2(-280, 60)))

  visit.tab.pointer_up()
  wait(1s)
  visit.look_in_both()
  expect not is_silver(visit.color_at(vec2(-280, 60)))
}

test "on a phone, the buttons fit, and a second finger makes the first let go of its ant" {
  set_time_limit(180s)
  var visit = Visit(width: 360, height: 700)
  tab = visit.tab
  buttons = tab.bounding_box(css(".buttons"))
  expect buttons.x >= 0.0 and buttons.x + buttons.width <= 360.0

  ant = visit.camera.pixel_of(visit.twin.foragers[1].place()).to_f64()
  tab.finger_down(css("canvas"), ant.x, ant.y)
  tab.finger_move(css("canvas"), ant.x + 40.0, ant.y)
  expect tab.is_visible("In the air, counting nothing")
  tab.finger_down(css("canvas"), 100.0, 450.0, finger: 2)
  expect tab.is_visible("Looking for food")
}

test "on a narrow phone, the card doesn't cover the tally" {
  set_time_limit(180s)
  tab = Visit(width: 320, height: 568).tab
  tally = tab.bounding_box(css(".readout p", text: "9 morsels brought home"))
  expect tally.x + tally.width <= tab.bounding_box(css("aside")).x
}

fn expect_panels_to_fit(tab: BrowserTab) {
  for (width, height) in [
    (320, 568), (360, 700), (568, 320), (640, 360), (844, 390), (740, 416), (896, 480), (960, 512),
    (1280, 800),
  ] {
    tab.resize(width, height)
    for panel in [css("aside"), css(".key")] { expect not tab.overflows_horizontally(panel) }
    boxes = [css(".readout"), css("aside"), css(".key"), css("footer p"), css(".buttons")].map(
      panel => tab.bounding_box(panel)
    )
    for k, box in boxes {
      expect box.x >= 0.0 and box.x + box.width <= F64(width)
      expect box.y >= 0.0 and box.y + box.height <= F64(height)
      for other in boxes[..k] {
        is_beside = box.x >= other.x + other.width or other.x >= box.x + box.width
        is_over_or_under = box.y >= other.y + other.height or other.y >= box.y + box.height
        expect is_beside or is_over_or_under
      }
    }
  }
}

test "in a window of any usual size, each panel fits and none covers another" {
  set_time_limit(180s)
  expect_panels_to_fit(Visit().tab)
}

test "the panels still fit with a carried ant's card, the call for shade and a finger's buttons" {
  set_time_limit(360s)
  var visit = Visit(has_touch_screen: each(true, false))
  visit.carry_in_both(forager_44, hopeless_spot)
  expect visit.outlook() == "Likely to faint without shade" and visit.tab.is_visible(put_back)
  expect_panels_to_fit(visit.tab)

  visit.skip_in_both_until(world => world.tally.perished == 1)
  visit.tab.click("1 ant needs shade!")
  visit.tab.press("3")
  expect visit.outlook().starts_with("Lost in") and visit.tab.is_visible(too_hot)
  expect_panels_to_fit(visit.tab)
}

// Spreads two fingers and closes them again, which leaves the view as it was.
fn pinch(visit: Visit, place: Vec2) {
  (tab, first) = (visit.tab, visit.camera.pixel_of(place).to_f64())
  tab.finger_down(css("canvas"), first.x, first.y)
  tab.finger_down(css("canvas"), first.x + 50.0, first.y, finger: 2)
  tab.finger_move(css("canvas"), first.x + 70.0, first.y, finger: 2)
  tab.finger_move(css("canvas"), first.x + 50.0, first.y, finger: 2)
  tab.finger_up(finger: 2)
  tab.finger_up()
}

test "a pinch leaves the frond where it was" {
  set_time_limit(180s)
  var visit = Visit()
  visit.tab.click("Shade")
  visit.tap(vec2(-280, 40))
  pinch(visit, vec2(100, 0))
  visit.look_in_both()
  expect visit.color_at(vec2(-280, 40)).r < 150
}

test "a pinch that begins on an ant leaves the card on the one that was followed" {
  set_time_limit(180s)
  visit = Visit()
  pinch(visit, visit.twin.foragers[1].place())
  expect visit.tab.is_visible("Forager 44")
}

// The words on the page, and the colors around each of these places.
fn appearance(visit: Visit, places: [Vec2]) -> (Text, List<TestColor>) {
  around = places.flat_map(place => List.filled_by(5, k => place + direction(F32(k)) * F32(k * 2)))
  colors = visit.colors_at(around)
  (visit.tab.screen(), colors)
}

test "whatever the tool and wherever it begins, a pinch changes nothing that a tap would" {
  set_time_limit(360s)
  var visit = Visit()
  (frond, stalk, ant, sand) =
    (vec2(-280, 40), vec2(-150, 60), visit.twin.foragers[1].place(), vec2(150, 90))
  visit.tab.click("Pause")
  visit.tab.click("Shade")
  visit.tap(frond)
  visit.tab.click("Plant")
  visit.tap(stalk)

  places = [frond, stalk, ant, sand]
  for tool in ["Lift", "Plant", "Shade"] {
    visit.tab.click(tool)
    before = appearance(visit, places)
    for place in places { pinch(visit, place) }
    expect appearance(visit, places) == before

    on_ant = visit.camera.pixel_of(ant).to_f64()
    visit.tab.finger_down(css("canvas"), on_ant.x, on_ant.y)
    visit.tab.finger_up()
    expect appearance(visit, places) != before
  }
}

test "the page explains itself" {
  tab = open_tab("/")
  tab.click("About the ants")
  expect tab.is_visible("Ants that count") and tab.has_text(css("dialog"), "Put her back")
  tab.click("Back to the sand")
  expect not tab.is_visible("Ants that count")
}

// ## With only a keyboard

test "the frond can be cast from the keyboard" {
  set_time_limit(180s)
  var visit = Visit()
  for key in ["tab", "3", "enter"] { visit.tab.press(key) }
  visit.look_in_both()
  for k in 0..8 { expect visit.color_at(direction(F32(k) * 0.8) * 24).r < 150 }
}

// Moves the crosshairs by this many presses, each of 20 pixels.
fn aim(visit: Visit, right: Int, down: Int) {
  for _ in 0..right.abs() {
    visit.tab.press(if right > 0 { "shift+right" } else { "shift+left" })
  }

  for _ in 0..down.abs() {
    visit.tab.press(if down > 0 { "shift+down" } else { "shift+up" })
  }
}

test "the keys use each tool at the crosshairs, just as a pointer would there" {
  set_time_limit(360s)
  var visit = Visit()
  tool = each(Tool.lift, :plant, :shade)
  visit.follow(37)
  visit.tab.focus(css("canvas"))
  visit.tab.press("{Int(tool) + 1}")

  // The crosshairs begin in the middle of the window. Forager 38 is hot, and near this place.
  aim(visit, 7, -5)
  place = visit.camera.place_at(vec2(460, 100))
  visit.tab.press("enter")
  match tool {
    :plant => visit.twin.shade.plant_or_pull(place)
    :shade => visit.twin.shade.frond = place
    :lift => {
      visit.twin.pick_up(place, 30 / visit.camera.scale())
      aim(visit, -20, 0)
      expect visit.tab.is_visible("In the air, counting nothing")
      visit.tab.press("space")
      visit.twin.carry_to(visit.camera.place_at(vec2(60, 100)))
      visit.twin.set_down()
    }
  }

  // Where she rests depends on where the shade is, and where she's drawn on where she was put down.
  visit.look_in_both_when(world => tool == :lift or world.foragers[37].activity == :cooling)
  worker = visit.twin.foragers[37]
  expect worker.ant.was_carried == (tool == :lift)
  expect visit.tab.is_visible("Cooling off") == (tool != :lift)
  expect visit.tab.is_visible("Forager 38")
  expect visit.tab.texts(css("dd"))[1] == "{worker.ant.reckoning.sum.steps()} steps away"
  if tool == :lift {
    expect is_silver(visit.color_at(worker.came_from - direction(worker.heading) * 3.3))
  }
}

test "the crosshairs show while the keys are on the sand, and an ant isn't left hanging from them" {
  set_time_limit(180s)
  visit = Visit()
  expect not visit.tab.is_visible(css(".crosshairs"))
  visit.tab.press("tab")
  expect visit.tab.is_visible(css(".crosshairs"))

  aim(visit, 7, -5)
  for key in ["enter", "left"] { visit.tab.press(key) }
  expect visit.tab.is_visible("In the air, counting nothing")
  visit.tab.press("tab")
  expect visit.tab.is_visible("Looking for food") and not visit.tab.is_visible(css(".crosshairs"))
}

// ## Following an ant

test "a carried ant's own figures stay as they were, while her idea of home moves with her" {
  set_time_limit(180s)
  var visit = Visit()
  id = 1
  worker = visit.twin.foragers[id]
  visit.tap(worker.place())
  card = visit.tab.texts(css("dd"))

  // The sun adds 0.011 °C to a step just now, and her limit is 43 °C.
  expect card == ["60 east, 90 north", "109 steps away", "37.3 °C", "1.2 °C", "4.5 °C"]
  expect visit.tab.texts(css("aside :is(h2, p)")) == ["Forager {id + 1}", "Looking for food"]

  home = vec2(-240, 30) - worker.sum()
  visit.point_at(worker.place())
  visit.tab.pointer_down()
  visit.point_at(home + worker.sum())
  wait(2s)
  visit.look_in_both()
  expect visit.tab.texts(css("dd")) == card + ["300 west, 120 south", "323 steps"]
  expect visit.tab.is_visible("In the air, counting nothing")

  // The crosshairs and the ruler are in dark ink.
  expect visit.color_at(home + vec2(3, 3)).r < 160
  expect visit.color_at(home + worker.sum().normalize_or_zero() * 30).r < 160
}

test "the red circle reaches the followed ant as she turns back" {
  set_time_limit(180s)
  var visit = Visit()
  id = visit.twin.foragers.find_where(
    worker => worker.activity == :wandering and worker.paces > 380
  ) else panic("none is about to turn")
  visit.tab.click("Stop following")
  expect visit.tab.count(css("aside")) == 0
  for _ in 0..visit.twin.foragers[..id + 1].count(worker => worker.is_out()) {
    visit.tab.press("n")
  }

  visit.look_in_both_when(world => world.foragers[id].activity == :returning)
  expect visit.tab.texts(css("aside :is(h2, p)"))
    == ["Forager {id + 1}", "Running home with nothing"]
  expect visit.tab.texts(css("dd"))[4] == "0.0 °C"
  radius = visit.twin.foragers[id].place().length()

  // She and the circle close in by up to two steps in a tick, so it can be that far past her.
  for k in 0..4 {
    near =
      List.filled_by(4, past => visit.color_at(direction(F32(k) * 0.1) * (radius + 1 - F32(past))))
    expect near.any(color => color.r > color.g + 90)
  }
}

const turning_back = "When the bar is full, the red circle has reached her, and she turns back."

test "the card speaks of turning back while she hunts, and not once the hunt is over" {
  set_time_limit(180s)
  var visit = Visit(width: 1280, height: 800)
  visit.tap(visit.twin.foragers[1].place())
  expect visit.tab.is_visible("Looking for food") and visit.tab.is_visible(turning_back)

  visit.carry_in_both(1, vec2(-280, 60))
  for doing in ["Running home with nothing", searching, fainted, "Lost to the heat"] {
    expect becomes_true(60s, () => visit.tab.is_visible(doing))
    expect not visit.tab.is_visible(turning_back)
  }
}

test "the card doesn't speak of turning back while she rests in the nest" {
  set_time_limit(180s)
  tab = Visit(width: 1280, height: 800).tab
  expect tab.is_visible(turning_back)
  expect becomes_true(60s, () => tab.is_visible("Resting in the nest"))
  expect tab.is_visible("Forager 44") and not tab.is_visible(turning_back)
}

// An ant that's making for shade, cooling off or in the air may or may not have turned back.
test "whatever an ant is doing outdoors, her card speaks of turning back just if she has yet to" {
  set_time_limit(720s)
  var visit = Visit(width: 1280, height: 800)
  visit.tab.click("Plant")
  visit.plant_in_both(visit.camera.place_at(stalk_pixel))
  visit.tab.click("Lift")

  var seen = Set<(Activity, Bool)>()
  for _ in 0..40 * 5 {
    visit.skip_frame_in_both()
    for id, worker in visit.twin.foragers {
      is_hunting = worker.ant.errand == :foraging
      if not worker.is_out() or seen.has((worker.activity, is_hunting)) { continue }
      seen.add((worker.activity, is_hunting))
      if worker.activity == :carried { visit.follow(id) } else { visit.tap(worker.place()) }
      expect visit.tab.is_visible("Forager {id + 1}")
      expect visit.tab.is_visible(turning_back) == is_hunting
    }
  }

  for activity in [Activity.wandering, :detouring, :cooling, :carried] {
    expect seen.has((activity, true)) and seen.has((activity, false))
  }
}

test "the card of an ant that's lured by the frond changes just once, when she gives up" {
  set_time_limit(360s)
  var visit = Visit(), doings = List<Text>()
  visit.zoom_out_in_both()
  visit.tab.click("Shade")
  while visit.twin.foragers[forager_44].is_out() {
    her = visit.twin.foragers[forager_44]
    if her.ant.errand == :homing {
      doing = visit.tab.texts(css("aside p"))[0]
      if not visit.twin.shade.is_empty() and doings.last() != doing { doings.push(doing) }
      visit.cast_shade_in_both(her.place() + her.place().normalize_or_zero() * 42)
    }

    visit.skip_frame_in_both()
  }

  expect doings == ["Making for the shade", "Running home with nothing"]
  expect visit.tab.is_visible("Resting in the nest")
}

// ## Watching an ant rest

const stalk_pixel = vec2(904, 278)
const resting_pixel = vec2(890, 290)

// Forager 38 is resting at a stalk, two seconds after it was planted.
fn visit_resting_ant() -> Visit {
  visit = Visit(width: 1280, height: 800)
  visit.tab.click("Plant")
  visit.tap(visit.camera.place_at(stalk_pixel))
  visit.tab.click("Lift")
  wait(2s)
  expect visit.tab.is_visible("11:55:34")
  visit
}

fn expect_whole_rest(visit: Visit) {
  for body in ["39.0 °C", "37.8 °C", "36.7 °C"] {
    if body != "39.0 °C" { wait(1s) }
    expect visit.tab.texts(css("aside :is(h2, p)")) == ["Forager 38", "Cooling off"]
    expect visit.tab.texts(css("dd"))[..3] == ["123 east, 54 north", "135 steps away", body]
  }

  // She reaches 36 °C in a little over half a second.
  wait(600ms)
  expect visit.tab.is_visible("Cooling off") and visit.tab.texts(css("dd"))[2] == "36.0 °C"
  wait(200ms)
  expect visit.tab.is_visible("Looking for food")
}

test "a resting ant that's tapped stays until she's cool" {
  set_time_limit(180s)
  visit = visit_resting_ant()
  visit.tap(visit.camera.place_at(resting_pixel))
  expect_whole_rest(visit)
}

test "a long press that trembles is still only a look" {
  set_time_limit(180s)
  visit = visit_resting_ant()
  visit.point_at(visit.camera.place_at(resting_pixel))
  visit.tab.pointer_down()
  visit.point_at(visit.camera.place_at(resting_pixel + vec2(2, 1)))
  wait(2s)
  expect visit.tab.is_visible("Cooling off")
  visit.tab.pointer_up()
  expect_whole_rest(visit)
}

test "an ant that's resting at a stalk cools as fast when the frond comes over her" {
  set_time_limit(180s)
  visit = visit_resting_ant()
  visit.follow(37)
  visit.tab.click("Shade")
  visit.tap(visit.camera.place_at(stalk_pixel))
  expect_whole_rest(visit)
}

// ## Later in the day

test "an ant that's left far away turns red and faints, and the page asks for shade" {
  set_time_limit(180s)
  var visit = Visit()
  id = visit.twin.foragers.find_where(worker => worker.activity == :searching)
    else panic("none is lost")
  visit.carry_in_both(id, vec2(-200, 0) + visit.twin.foragers[id].sum())
  visit.look_in_both_when(world => world.foragers[id].activity == :fainted)
  expect visit.tab.is_visible("1 ant needs shade!")
  worker = visit.twin.foragers[id]
  body = visit.color_at(worker.place() - direction(worker.heading) * 3)
  expect body.r > body.g + 80
  expect List
    .filled_by(7, k => visit.color_at(worker.place() + vec2(8 + F32(k), 0)))
    .any(ring => ring.r > ring.g + 90)

  visit.tab.click("Shade")
  visit.tap(worker.place())
  wait(1s)
  expect not visit.tab.is_visible("1 ant needs shade!")
  visit.tab.press("c")
  wait(45s)
  expect visit.tab.is_visible("1 ant lost to the heat")
}

test "a blue night ends the noon, and the next one has its tally to beat" {
  set_time_limit(720s)
  var visit = Visit()
  visit.tab.click("Hurry")
  wait(146s)
  visit.look_in_both()
  sand = visit.color_at(vec2(-280, 150))
  expect sand.b > sand.r + 20 and sand.r < 70

  readout = visit.tab.texts(css(".readout p"))
  expect readout[0] == "Night"
  wait(4s)
  expect visit.tab.texts(css(".readout p")) == [
    "11:55:00",
    "Sand at 55 °C",
    "0 morsels brought home",
    "The best noon brought {readout[1].cut(' ').0}",
  ]
}

// ## Losing the followed ant

test "the card says that she's lost from the moment that the tally does, and until the next dawn" {
  set_time_limit(720s)
  var visit = visit_at_her_faint()
  while visit.twin.tally.perished == 0 {
    expect not visit.tab.is_visible("Lost to the heat")
    visit.skip_frame_in_both()
  }

  expect visit.tab.is_visible("1 ant lost to the heat") and visit.card() == lost_card

  // By now her replacement is out.
  expect becomes_true(20s, () => visit.tab.is_visible("11:57:07"))
  expect visit.card() == lost_card
  expect visit.tab.count(css("aside :is(dl, .gauge, small)")) == 0

  visit.tab.click("Hurry")
  for phase in ["Night", "Dawn"] {
    expect becomes_true(3m, () => visit.tab.is_visible(phase))
    expect visit.card() == lost_card
  }

  // No ant is out yet.
  visit.tab.click("Follow the next ant")
  expect visit.card() == lost_card
  expect becomes_true(10s, () => visit.tab.is_visible("Looking for food"))
  expect visit.tab.count(css("dd")) == 5
}

test "nothing on the sand is marked for a lost ant, or for the one that takes her place" {
  set_time_limit(720s)
  var visit = visit_at_her_faint()
  fell_at = visit.twin.foragers[forager_44].place()
  while visit.twin.day.clock() != "11:57:07" { visit.skip_frame_in_both() }
  visit.tab.click("Pause")

  // These take in her ring, the ruler's far end, the red circle and her track.
  new = visit.twin.foragers[forager_44]
  reach = F32(new.ant.margin()) / F32(visit.twin.day.sun())
  track = visit.twin.tracks.marks.filter(mark => mark.walker == forager_44).map(mark => mark.from)
  places =
    [fell_at, new.place() + vec2(6, 0), vec2(0, 0), direction(2.8) * min(reach, 300)] + track[..6]
  (_, colors) = appearance(visit, places)

  visit.tab.click("Stop following")
  expect visit.tab.count(css("aside")) == 0
  expect appearance(visit, places).1 == colors

  visit.follow(forager_44)
  expect visit.tab.is_visible("Looking for food")
  expect appearance(visit, places).1 != colors
}

test "Forager 44's replacement is Forager 45, and is followed in her turn" {
  set_time_limit(720s)
  var visit = Visit()
  visit.carry_in_both(1, vec2(-196, 120))
  visit.carry_in_both(forager_44, hopeless_spot)
  visit.skip_in_both_until(world => world.tally.perished == 2 and world.foragers[1].is_out())

  var names = List<Text>()
  for _ in 0..visit.twin.foragers.count(worker => worker.is_out()) {
    visit.tab.press("n")
    names.extend(visit.tab.texts(css("aside h2")))
  }

  expect names[..3] == ["Forager 1", "Forager 46", "Forager 3"] and names.last() == "Forager 45"
}

test "the loss of an ant that's no longer followed leaves the card alone" {
  set_time_limit(720s)
  var visit = visit_at_her_faint()
  other = visit.twin.next_one_out(forager_44) else panic("no other ant is out")
  visit.tab.click("Follow the next ant")
  while visit.twin.tally.perished == 0 { visit.skip_frame_in_both() }
  expect visit.tab.is_visible("1 ant lost to the heat")
  expect visit.tab.is_visible("Forager {other + 1}") and visit.tab.count(css("dd")) == 5
}

test "an ant that's shaded in her faint comes round, and her card never says that she's lost" {
  set_time_limit(720s)
  var visit = visit_at_her_faint()
  while visit.twin.day.clock() != "11:56:32" { visit.skip_frame_in_both() }
  visit.tab.click("Shade")
  visit.cast_shade_in_both(visit.twin.foragers[forager_44].place())

  var has_come_round = false
  while visit.twin.day.clock() != "11:57:15" {
    visit.skip_frame_in_both()
    expect visit.tab.is_visible("Forager 44") and not visit.tab.is_visible("Lost to the heat")
    if visit.tab.is_visible(searching) { has_come_round = true }
  }

  expect has_come_round
}

// The twin tells of a death by its own means: an ant that lay at 53.6 °C is suddenly indoors.
test "whoever is followed and whoever is lost, the card only ever shows the ant that was chosen" {
  set_time_limit(720s)
  var visit = Visit()
  for id in [1, forager_44] { visit.carry_in_both(id, vec2(F32(id) * 4 - 200, 120)) }
  visit.tab.click("Hurry")

  // Forager 2 is lost after Forager 44, and Forager 6 goes in and out of the nest unharmed.
  chosen = each(1, 5, forager_44)
  visit.follow(chosen)
  var is_lost = false, losses = 0, number = chosen + 1
  while visit.twin.day.clock() < "11:58:45" {
    wait(200ms)
    for _ in 0..24 {
      was_scorched = visit.twin.foragers[chosen].ant.heat == 176_000
      visit.twin.tick()
      if was_scorched and not visit.twin.foragers[chosen].is_out() {
        (is_lost, losses) = (true, losses + 1)
      }
    }

    worker = visit.twin.foragers[chosen]
    if not is_lost {
      expect visit.card().starts_with("Forager {number}: ")
      expect visit.card().contains(": {heat.celsius(worker.ant.heat).to_fixed(1)} °C: ")
      continue
    }

    expect visit.card() == "Forager {number}: Lost to the heat"

    // Taking hold of her replacement follows that one, who's then lost in her turn.
    if losses == 1 and worker.paces > 60 {
      visit.carry_in_both(chosen, hopeless_spot + worker.sum())
      expect worker.number > 44
      (is_lost, number) = (false, worker.number)
    }
  }

  expect visit.twin.tally.perished >= 2 and losses == (if chosen == 5 { 0 } else { 2 })
}

// ## Her error

test "the card says how far she has been carried on this outing, and a tap isn't a carry" {
  set_time_limit(180s)
  var visit = Visit(width: 1280, height: 800)
  visit.tap(visit.twin.foragers[forager_44].place())
  expect visit.error_rows().is_empty()

  visit.carry_in_both(forager_44, hopeless_spot)
  expect visit.tab.texts(css("dd"))[0] == "85 east, 53 south"
  expect visit.error_rows() == ["Carried", "155 west, 67 south", "So she's out by", "169 steps"]

  // A second ride undoes most of the first, so she finds the nest.
  visit.carry_in_both(forager_44, vec2(90, 48))
  expect visit.error_rows() == ["Carried", "5 east, 5 north", "So she's out by", "8 steps"]
  visit.skip_in_both_until(world => not world.foragers[forager_44].is_out())
  expect visit.tab.is_visible("Resting in the nest") and visit.error_rows().is_empty()
  visit.skip_in_both_until(world => world.foragers[forager_44].is_out())
  expect visit.tab.is_visible("Looking for food") and visit.error_rows().is_empty()
}

test "an ant that's dragged due south and back to just where she was is out by 0 steps" {
  set_time_limit(180s)
  visit = Visit(width: 1280, height: 800)
  visit.tab.click("Pause")
  start = visit.twin.foragers[forager_44].place()
  visit.point_at(start)
  visit.tab.pointer_down()
  for (south, words) in [
    (F32(60), ["60 steps", "Likely to find the nest"]),
    (F32(61), ["61 steps", "Likely to faint without shade"]),
    (F32(0), ["0 steps", "Likely to find the nest"]),
  ] {
    visit.point_at(start + vec2(0, south))
    expect [visit.error_rows()[3], visit.outlook()] == words
  }
}

// ## Her outlook

test "the card tells a far-carried ant's outlook from the drag until she's lost" {
  set_time_limit(360s)
  var visit = Visit(width: 1280, height: 800)
  expect visit.outlook() == ""
  visit.carry_in_both(forager_44, hopeless_spot)
  expect visit.outlook() == "Likely to faint without shade"

  visit.skip_in_both_to_her_turn()
  expect visit.tab.is_visible("11:55:38") and visit.outlook() == "Faints in 38 s"
  for _ in 0..2 {
    visit.tab.click("Hurry")
    expect visit.outlook() == "Faints in 38 s"
  }

  visit.skip_in_both_until(world => world.foragers[forager_44].ant.errand == :fainted)
  expect visit.tab.is_visible("11:56:15") and visit.outlook() == "Lost in 40 s"

  visit.skip_in_both_until(world => world.day.clock() == "11:56:32")
  visit.tab.click("Shade")
  expect visit.outlook() == "Lost in 24 s"
  visit.tap(visit.twin.foragers[forager_44].place())
  expect visit.outlook() == "Still out in 2 minutes"

  visit.tab.click("Clear all shade")
  expect visit.outlook() == "Lost in 24 s"
  visit.skip_in_both_until(world => world.tally.perished == 1)
  expect visit.card() == lost_card and visit.outlook() == ""
}

// The page is paused as Forager 44 turns back, with all her range in view.
fn visit_at_her_turn() -> Visit {
  var visit = Visit(width: 1280, height: 800)
  visit.skip_in_both_to_her_turn()
  visit.tab.click("Pause")
  visit.zoom_out_in_both()
  visit
}

test "while paused, her outlook keeps up with the drag and with each change of shade" {
  set_time_limit(360s)
  visit = visit_at_her_turn()
  start = visit.twin.foragers[forager_44].place()
  visit.point_at(start)
  visit.tab.pointer_down()
  for (south, words) in [
    (F32(40), "Home in 19 s"), (70, "Faints in 38 s"), (90, "Faints in 38 s"),
  ] {
    visit.point_at(start + vec2(0, south))
    expect visit.tab.is_visible("In the air, counting nothing") and visit.outlook() == words
  }

  visit.tab.pointer_up()
  visit.tab.click("Plant")
  for words in ["Home in 82 s", "Faints in 38 s"] {
    visit.tap(vec2(0, 90))
    expect visit.outlook() == words
  }

  visit.tab.click("Lift")
  visit.drag(start + vec2(0, 90), start + vec2(0, 40))
  visit.tab.click("Shade")
  visit.tap(start + vec2(0, 40))
  expect visit.outlook() == "Likely to find the nest"
}

test "a noon in which each whirlwind's rider is followed still brings 522 morsels" {
  set_time_limit(720s)
  var visit = Visit(), riders = 0
  loop {
    visit.skip_in_both_until(world => world.wind?.rider is not none or world.day.clock() == "Dawn")
    id = visit.twin.wind?.rider else break
    riders += 1
    visit.follow(id)
    expect visit.error_rows().size == 4 and visit.outlook() == ""
    visit.skip_in_both_until(world => world.wind?.rider != id)
    expect visit.error_rows().size == 4 and visit.outlook() != ""
  }

  expect riders > 10 and visit.tab.is_visible("522 morsels brought home")
}

fn is_magenta(color: TestColor) -> Bool { color.r > color.g + 90 and color.b > color.g + 20 }

// How many of 72 places round the circle are blue. Dashes cover a little over half of them.
fn blue_round(visit: Visit, center: Vec2, radius: F32) -> Int {
  List
    .filled_by(72, k => visit.color_at(center + direction(F32(k) * 0.41) * radius))
    .count(color => color.b > color.r + 60 and color.g > color.r)
}

test "a dashed circle goes with the rule of thumb, and her way and its mark with a time" {
  set_time_limit(360s)
  var visit = Visit(width: 960, height: 600)
  visit.carry_in_both(forager_44, hopeless_spot)
  home = visit.twin.foragers[forager_44].place() - visit.twin.foragers[forager_44].sum()

  // Another twin runs ahead, to see where she really goes.
  var later = copy visit.twin, spiral = List<Vec2>()
  while later.foragers[forager_44].ant.errand != :fainted {
    later.tick()
    her = later.foragers[forager_44]
    if her.ant.errand == :searching and her.paces % 40 == 0 { spiral.push(her.place()) }
  }

  mark = later.foragers[forager_44].place() + vec2(3, 0)
  visit.look_in_both()
  expect 30 < blue_round(visit, home, 60) < 55
  expect (spiral + [mark]).count(place => is_magenta(visit.color_at(place))) == 0

  visit.look_in_both_when(world => world.foragers[forager_44].ant.errand == :homing)
  expect blue_round(visit, home, 60) == 0 and is_magenta(visit.color_at(mark))

  // Her sisters stand on a few of these places.
  expect spiral.size > 20
  expect spiral.count(place => not is_magenta(visit.color_at(place))) <= 3
  expect visit.tab.texts(css(".key li"))[4..]
    == ["her way ahead", "where she'll faint", "as far as she can search"]

  visit.tab.click("Stop following")
  visit.look_in_both()
  expect (spiral + [mark]).count(place => is_magenta(visit.color_at(place))) == 0
}

// ## Finding her

test "the call for shade follows the ant with least time left, and only pans the view" {
  set_time_limit(360s)
  var visit = Visit(width: 1280, height: 800)
  visit.carry_in_both(forager_44, hopeless_spot)
  visit.tab.click("Stop following")
  visit.zoom_out_in_both()
  visit.tab.click("Plant")
  visit.skip_in_both_until(world => world.foragers.count(worker => worker.ant.heat == 176_000) == 2)
  expect visit.tab.is_visible("11:56:54")

  visit.tab.click("Pause")
  visit.tab.click("2 ants need shade!")
  expect visit.tab.is_visible("Forager 44") and visit.outlook() == "Lost in 1 s"
  expect visit.tab.texts(css("[aria-pressed=true]")) == ["Plant", ""]
  expect visit.tab.attribute("Pause", "aria-pressed") == "true"

  // She's red and in the middle, and the nest is where the old zoom puts it.
  her = copy visit.twin.foragers[forager_44]
  visit.draw_frame()
  visit.camera.center = her.place()
  body = visit.color_at(her.place() - direction(her.heading) * 3)
  expect body.r > body.g + 80
  expect visit.shows_nest()

  visit.tab.click("Pause")
  visit.skip_in_both_until(world => world.tally.perished == 1)
  expect visit.card() == lost_card
  visit.tab.press_in("1 ant needs shade!", "enter")
  expect visit.tab.is_visible("Forager 32") and visit.outlook() == "Lost in 39 s"
  expect visit.error_rows() == ["Carried", "19 west, 58 north", "So she's out by", "61 steps"]
}

// Forager 44 was put down this far due west. The page is paused as she faints, and has been asked
// to go to her.
fn visit_called_west(steps: F32) -> Visit {
  var visit = Visit(width: 960, height: 600)
  visit.zoom_out_in_both()
  visit.drag(vec2(-400, 280), vec2(-100, 280))
  visit.camera.center = vec2(-300, 0)
  visit.carry_in_both(forager_44, vec2(-steps, 0))
  visit.skip_in_both_until(world => world.foragers[forager_44].activity == :fainted)
  visit.tab.click("Pause")
  expect visit.tab.is_visible("11:56:15")
  visit.tab.click("1 ant needs shade!")
  visit.camera.center = visit.twin.foragers[forager_44].place()
  visit
}

fn expect_her_in_the_middle(visit: Visit) {
  her = visit.twin.foragers[forager_44]
  body = visit.colors_at([her.place() - direction(her.heading) * 3])[0]
  expect body.r > body.g + 80
}

test "the call for shade puts her in the middle of the window, however far out she lies" {
  set_time_limit(360s)
  (put_down, fell) = each((F32(500), vec2(-647, -61)), (F32(929), vec2(-1076, -61)))
  var visit = visit_called_west(put_down)
  expect (visit.camera.center - fell).length() < 1
  expect_her_in_the_middle(visit)

  visit.tab.press_in(css("canvas"), "right")
  for _ in 0..10 { visit.tab.press("+") }
  visit.camera.zoom = 6
  visit.tab.click("Shade")
  visit.tab.click("1 ant needs shade!")
  expect_her_in_the_middle(visit)
  visit.tap(visit.camera.center)
  expect visit.outlook() == "Still out in 2 minutes"
}

// The frond is a landmark here: its shadow fills 24 steps round this place, and ends before 35.
fn expect_frond_at(visit: Visit, place: Vec2) {
  ways = [vec2(1, 0), vec2(0, 1), vec2(-1, 0), vec2(0, -1)]
  colors = visit.colors_at(ways.map(way => place + way * 23) + ways.map(way => place + way * 35))
  expect colors[..4].all(color => color.r < 150) and colors[4..].all(is_sand)
}

// Drags the sand by this many pixels, from a corner where there's no ant.
fn drag_sand_in_both(edit visit: Visit, pixels: F32) {
  corner = vec2(480 - pixels / 2, 30)
  visit.drag(visit.camera.place_at(corner), visit.camera.place_at(corner + vec2(pixels, 0)))
  visit.camera.center.x -= pixels / visit.camera.scale()
}

test "the view stays where she was lost, and can be dragged back from there" {
  set_time_limit(360s)
  var visit = visit_called_west(500)
  landmark = visit.camera.center + vec2(0, 150)
  visit.tab.click("Shade")
  visit.tap(landmark)
  visit.tab.click("Lift")
  visit.tab.click("Hurry")
  visit.tab.click("Pause")
  expect becomes_true(15s, () => visit.tab.is_visible("Lost to the heat"))
  visit.tab.click("Pause")
  expect_frond_at(visit, landmark)

  drag_sand_in_both(edit visit, -50)
  expect_frond_at(visit, landmark)
  for _ in 0..2 { drag_sand_in_both(edit visit, -220) }
  expect visit.camera.center.length() < 70
  visit.draw_frame()
  expect visit.shows_nest()
}

test "the view can be dragged out to a far ant, and stays there when she's put back" {
  set_time_limit(360s)
  var visit = Visit(width: 960, height: 600)
  visit.tab.click("Pause")
  visit.zoom_out_in_both()
  visit.carry_in_both(forager_44, vec2(-600, 0))
  for _ in 0..2 { drag_sand_in_both(edit visit, 300) }
  visit.camera.center = visit.twin.foragers[forager_44].place()

  landmark = visit.camera.center + vec2(0, 150)
  visit.tab.click("Shade")
  visit.tap(landmark)
  visit.draw_frame()
  expect visit.shows_nest()
  visit.tab.click(put_back)
  expect_frond_at(visit, landmark)
}

test "an ant that the keys are holding doesn't lead the view on" {
  set_time_limit(180s)
  visit = Visit()
  visit.tab.click("Pause")
  visit.tab.focus(css("canvas"))
  aim(visit, 7, -5)
  visit.tab.press("enter")
  for _ in 0..8 { visit.tab.press("right") }
  at_the_edge = visit.error_rows()
  visit.tab.press("right")
  expect at_the_edge.size == 4 and visit.error_rows() == at_the_edge
}

// ## Putting her back

fn whole_card(visit: Visit) -> List<Text> { visit.tab.texts(css("aside")) }

// Plays until she's indoors, and gives what her card said that she did on the way.
fn play_her_in(visit: Visit) -> List<Text> {
  visit.tab.click("Pause")
  var doings = List<Text>()
  expect becomes_true(60s, () => {
    doing = visit.tab.texts(css("aside p"))[0]
    if doings.last() != doing { doings.push(doing) }
    doing == "Resting in the nest"
  })

  doings[..doings.size - 1]
}

test "a drag is undone by one press, which is only offered once she's let go" {
  set_time_limit(720s)
  visit = Visit(width: 960, height: 600)
  (tab, her) = (visit.tab, visit.twin.foragers[forager_44])
  tab.click("Pause")
  before = tab.screen()
  visit.tap(her.place())
  expect not tab.is_visible(put_back)

  visit.point_at(her.place())
  tab.pointer_down()
  visit.point_at(hopeless_spot)
  expect not tab.is_visible(put_back) and not tab.is_visible(too_hot)
  tab.pointer_up()
  visit.draw_frame()
  expect blue_round(visit, hopeless_spot - her.sum(), 60) > 30

  tab.click(put_back)
  visit.draw_frame()
  expect tab.screen() == before
  expect is_silver(visit.color_at(vec2(85, 53) - direction(her.heading) * 3.3))
  for home in [hopeless_spot - her.sum(), vec2(0, 0)] { expect blue_round(visit, home, 60) == 0 }

  expect play_her_in(visit) == ["Looking for food", "Running home with nothing"]
  expect tab.is_visible("11:55:45")
  tab.click("Hurry")
  expect becomes_true(3m, () => tab.is_visible("Dawn"))
  expect tab.is_visible("522 morsels brought home")
}

test "the keys put her back without using the tool, and the focus stays in the card" {
  set_time_limit(360s)
  var visit = visit_at_her_turn()
  tab = visit.tab
  visit.carry_in_both(forager_44, visit.twin.foragers[forager_44].place() + vec2(0, 90))
  expect visit.outlook() == "Faints in 38 s"
  some(:foreseen(course)) =
    outlook.of(visit.twin, forager_44) else panic("her outlook gives no time")
  way = [course.way[60], course.way[120], course.way[course.ticks()] + vec2(4, 0)]
  visit.draw_frame()
  expect way.all(place => is_magenta(visit.color_at(place)))

  tab.click("Plant")
  for _ in 0..12 {
    if not tab.is_focused(put_back) { tab.press("tab") }
  }

  expect tab.is_focused(put_back)
  tab.press(each("enter", "space"))
  expect tab.is_focused(css("aside")) and not tab.is_visible(put_back)
  expect visit.error_rows().is_empty() and visit.outlook() == ""
  expect tab.texts(css("[aria-pressed=true]")) == ["Plant", ""]
  expect tab.attribute("Pause", "aria-pressed") == "true"

  // The nest is where the old view puts it.
  visit.draw_frame()
  expect not way.any(place => is_magenta(visit.color_at(place)))
  expect visit.shows_nest()

  expect play_her_in(visit).last() == "Running home with nothing"
  expect tab.is_visible("11:55:45")

  // A stalk at the crosshairs would be green by now, and would shade the sand round the nest.
  visit.draw_frame()
  expect visit.color_at(vec2(2, 0)).g < visit.color_at(vec2(2, 0)).r + 30
  expect List.filled_by(8, k => visit.color_at(direction(F32(k) * 0.8) * 12)).count(is_sand) >= 4
}

test "one press undoes two carries, and the next is counted afresh" {
  set_time_limit(180s)
  var visit = Visit(width: 1280, height: 800)
  visit.tab.click("Pause")
  visit.tab.click("Hurry")
  (start, before) = (visit.twin.foragers[forager_44].place(), whole_card(visit))
  visit.drag(start, start + vec2(0, 40))
  visit.drag(start + vec2(0, 40), start + vec2(30, 40))
  expect visit.error_rows()[3] == "50 steps"

  visit.tab.click(put_back)
  expect whole_card(visit) == before and visit.tab.attribute("Hurry", "aria-pressed") == "true"

  visit.drag(start, start - vec2(20, 0))
  expect visit.tab.is_visible(put_back) and visit.error_rows()[1] == "20 west, 0 south"
  expect visit.outlook() == "Likely to find the nest"
}

test "a press clears an error of one step" {
  set_time_limit(180s)
  visit = Visit(width: 1280, height: 800)
  visit.tab.click("Pause")
  (start, before) = (visit.twin.foragers[forager_44].place(), whole_card(visit))
  visit.drag(start, start + vec2(0, 40))
  visit.drag(start + vec2(0, 40), start + vec2(0, 0.5))
  expect visit.error_rows()[3] == "1 step"
  visit.tab.click(put_back)
  expect whole_card(visit) == before
}

// Follows Forager 22 through her ride, and pauses on the very tick on which she's set down.
fn pause_both_as_she_lands(edit visit: Visit) {
  visit.skip_in_both_until(world => world.wind?.rider == 21)
  expect visit.tab.is_visible("11:56:02")
  visit.follow(21)
  visit.tab.set_frame_rate(30)
  while visit.tab.is_visible("In the air, counting nothing") {
    expect not visit.tab.is_visible(put_back) and not visit.tab.is_visible(too_hot)
    wait(1s / 30)
  }

  visit.tab.set_frame_rate(5)
  visit.tab.click("Pause")
  while visit.twin.wind?.rider == 21 { visit.twin.tick() }
  expect visit.tab.is_visible("11:56:04") and visit.error_rows()[3] == "34 steps"
}

test "a whirlwind's ride can be undone once she has landed" {
  set_time_limit(360s)
  var visit = Visit(width: 1280, height: 800)
  pause_both_as_she_lands(edit visit)
  visit.put_back_in_both(21)
  expect visit.twin.foragers[21].place().map(shading.round) == vec2(-47, 65)
  expect visit.tab.texts(css("dd"))[0] == "47 west, 65 south"
  expect not play_her_in(visit).has(searching) and visit.tab.is_visible("11:56:19")
}

test "a whirlwind takes an ant that has been put back, just as it would have" {
  set_time_limit(360s)
  var visit = Visit(width: 1280, height: 800)
  visit.skip_in_both_until(world => world.day.clock() == "11:56:00")
  visit.tab.click("Pause")
  visit.carry_in_both(21, visit.twin.foragers[21].place() + vec2(0, 90))
  visit.put_back_in_both(21)
  visit.tab.click("Pause")

  pause_both_as_she_lands(edit visit)
  expect play_her_in(visit).has(searching) and visit.tab.is_visible("11:56:24")
}

test "the button goes while a carried ant is held, even without a drag" {
  set_time_limit(180s)
  var visit = Visit()
  visit.carry_in_both(forager_44, vec2(-70, 60))
  visit.tab.pointer_down()
  expect not visit.tab.is_visible(put_back) and not visit.tab.is_visible(too_hot)
  visit.tab.pointer_up()
  expect visit.tab.is_visible(put_back)
}

test "a finger's tap on a carried ant doesn't press the button that then appears under it" {
  set_time_limit(180s)
  var visit = Visit(width: 320, height: 568, has_touch_screen: true)
  tab = visit.tab
  tab.click("Pause")
  visit.carry_in_both(forager_44, visit.camera.place_at(vec2(215, 240)))
  button = tab.bounding_box(put_back)
  expect button.x < 215.0 < button.x + button.width and button.y < 240.0 < button.y + button.height

  tab.click("Stop following")
  tab.finger_down(css("canvas"), 215.0, 240.0)
  tab.finger_up()
  wait(1s)
  expect tab.is_visible(put_back)
  tab.tap(put_back)
  expect not tab.is_visible(put_back)
}

test "the card says when she's too hot to put back, until shade has cooled her" {
  set_time_limit(360s)
  var visit = Visit(width: 1280, height: 800)
  tab = visit.tab
  visit.carry_in_both(forager_44, hopeless_spot)
  visit.skip_in_both_until(world => world.foragers[forager_44].activity == :searching)
  expect tab.is_visible(put_back) and not tab.is_visible(too_hot)

  visit.skip_in_both_until(world => world.foragers[forager_44].activity == :fainted)
  expect tab.is_visible(too_hot) and not tab.is_visible(put_back)

  tab.click("Shade")
  visit.tap(visit.twin.foragers[forager_44].place())
  wait(3s)
  tab.click("Pause")
  tab.click(put_back)
  expect play_her_in(visit) == ["Running home with nothing"]
}

// ## Presses that are aimed at a panel

fn middle_of(tab: BrowserTab, target: Str) -> Vec2 {
  box = tab.bounding_box(target)
  vec2(F32(box.x + box.width / 2.0), F32(box.y + box.height / 2.0))
}

// Presses whatever is at this pixel of the window.
fn press_at(tab: BrowserTab, pixel: Vec2, by_finger: Bool = false) {
  top = css(if tab.count(css("dialog")) > 0 { "dialog" } else { "body" })
  box = tab.bounding_box(top)
  (x, y) = (F64(pixel.x) - box.x, F64(pixel.y) - box.y)
  if by_finger {
    tab.finger_down(top, x, y)
    tab.finger_up()
  } else {
    tab.point_at(top, x, y)
    tab.pointer_down()
    tab.pointer_up()
  }
}

test "a double click on the button puts her back, and leaves the shade as it was" {
  set_time_limit(360s)
  var visit = Visit(width: 960, height: 600)
  tab = visit.tab
  tab.click("Pause")
  visit.carry_in_both(forager_44, hopeless_spot)
  (tool, count) = each(("Shade", 1), ("Plant", 8))
  tab.click(tool)
  spots = List.filled_by(count, k => vec2(F32(k * 20 - 150), 50))
  for spot in spots { visit.tap(spot) }

  // The card hides the sand under the button, but these colors are the canvas's own.
  button = middle_of(tab, put_back)
  places = (spots + [visit.camera.place_at(button)]).map(spot => spot + vec2(2, 0))
  tab.click("Stop following")
  before = visit.colors_at(places)
  visit.follow(forager_44)

  tab.double_click(put_back)
  expect tab.texts(css("dd"))[0] == "85 east, 53 south" and visit.error_rows().is_empty()
  tab.click("Stop following")
  expect visit.colors_at(places) == before

  wait(1s)
  press_at(tab, button)
  expect visit.colors_at(places).last() != before.last()
}

test "two quick taps of a finger on the button leave the card on her, and a later one doesn't" {
  set_time_limit(180s)
  var visit = Visit(width: 320, height: 568, has_touch_screen: true)
  tab = visit.tab
  tab.click("Pause")
  visit.carry_in_both(forager_44, hopeless_spot)
  button = middle_of(tab, put_back)
  for _ in 0..2 { press_at(tab, button, by_finger: true) }
  expect tab.is_visible("Forager 44") and not tab.is_visible(put_back)

  wait(1s)
  press_at(tab, button, by_finger: true)
  expect tab.is_visible("Forager 21")
}

// The frond is over a fainted ant, so her card tells if it's moved.
fn visit_shaded_ant() -> Visit {
  visit = visit_at_her_faint(width: 960, height: 600)
  visit.tab.click("Pause")
  visit.tab.click("Shade")
  visit.tap(visit.twin.foragers[forager_44].place())
  visit
}

test "no click or double click on a panel takes the frond off a fainted ant" {
  set_time_limit(360s)
  visit = visit_shaded_ant()
  tab = visit.tab
  for target in [css(".too-hot"), css("footer p")] {
    press_at(tab, middle_of(tab, target))
    expect visit.outlook() == "Still out in 2 minutes"
  }

  tab.click("About the ants")
  for _ in 0..2 { press_at(tab, vec2(60, 300)) }
  expect tab.count(css("dialog")) == 0 and visit.outlook() == "Still out in 2 minutes"

  tab.click("About the ants")
  tab.double_click("Back to the sand")
  expect tab.count(css("dialog")) == 0 and visit.outlook() == "Still out in 2 minutes"

  tab.double_click("Stop following")
  tab.click("1 ant needs shade!")
  expect visit.outlook() == "Still out in 2 minutes"
}

// If the frond has left her, this puts it back. It then waits for any press to be forgotten.
fn has_frond_moved(visit: Visit) -> Bool {
  has_moved = visit.outlook() != "Still out in 2 minutes"
  wait(600ms)
  if has_moved { visit.tap(visit.twin.foragers[forager_44].place()) }
  has_moved
}

fn left_edge_of(tab: BrowserTab, target: Str) -> Vec2 {
  vec2(F32(tab.bounding_box(target).x).ceil() + 1, middle_of(tab, target).y.round())
}

test "a press uses the tool just if it's not on a panel, nor in half a second and 20 pixels of one" {
  set_time_limit(720s)
  visit = visit_shaded_ant()
  (tab, by_finger) = (visit.tab, each(false, true))
  edges = [css("aside"), css("footer p"), css(".buttons")].map(panel => left_edge_of(tab, panel))

  // The dialog and the dimmed page are gone by the time of the second press.
  for k, first in edges + [vec2(480, 100), vec2(100, 300)] {
    for (delay, way, is_aimed_at_sand) in [
      (0ms, vec2(-19, 0), false), (480ms, vec2(-14, -14), false), (520ms, vec2(-19, 0), true),
      (0ms, vec2(-21, 0), true), (0ms, vec2(-15, -15), true),
    ] {
      if k >= edges.size { tab.press("?") }
      press_at(tab, first, by_finger: by_finger)
      if tab.count(css("dialog")) > 0 { tab.press("escape") }
      tab.press("3")
      expect visit.outlook() == "Still out in 2 minutes"

      wait(delay)
      press_at(tab, first + way)
      expect has_frond_moved(visit) == is_aimed_at_sand
    }
  }

  for words in [css(".clock"), css(".key")] {
    press_at(tab, middle_of(tab, words), by_finger: by_finger)
    expect has_frond_moved(visit)
  }
}

test "a drag goes on under the card, and a long press there is remembered from when it ends" {
  set_time_limit(360s)
  visit = visit_shaded_ant()
  (tab, her) = (visit.tab, visit.twin.foragers[forager_44].place())
  edge = left_edge_of(tab, css("aside"))
  visit.drag(her, visit.camera.place_at(edge + vec2(60, 0)))
  expect has_frond_moved(visit)

  tab.point_at(css("body"), F64(edge.x), F64(edge.y))
  tab.pointer_down()
  wait(1s)
  tab.pointer_up()
  press_at(tab, edge - vec2(10, 0))
  expect not has_frond_moved(visit)

  // A drag that begins on the card takes nothing with it onto the sand.
  tab.point_at(css("body"), F64(edge.x), F64(edge.y))
  tab.pointer_down()
  visit.point_at(vec2(0, 0))
  tab.pointer_up()
  expect not has_frond_moved(visit)
}

test "the wheel still zooms the view through the card and the hint" {
  set_time_limit(180s)
  var visit = Visit(width: 960, height: 600)
  visit.tab.click("Pause")
  visit.tab.click("Shade")
  visit.tap(vec2(60, 20))
  growth = F32(gestures.wheel(PointerEvent { dy: -100.0 }, always_zooms: true).scale)
  for panel in [css("aside"), css("footer p")] {
    visit.tab.scroll_by(panel, 0.0, -100.0)
    visit.camera.drag(middle_of(visit.tab, panel), middle_of(visit.tab, panel), growth, [])
  }

  expect_frond_at(visit, vec2(60, 20))
}

test "a pinch with one finger on a panel leaves the frond alone, whichever lands or moves" {
  set_time_limit(360s)
  visit = visit_shaded_ant()
  tab = visit.tab
  for panel in [css("aside"), css("footer p"), css(".buttons")] {
    edge = left_edge_of(tab, panel)
    (on_panel, on_sand) = (edge.to_f64(), (edge - 80).to_f64())
    for (first, second) in [(on_panel, on_sand), (on_sand, on_panel)] {
      for moving in [1, 2] {
        tab.finger_down(css("body"), first.x, first.y)
        tab.finger_down(css("body"), second.x, second.y, finger: 2)
        tab.finger_move(css("body"), 480.0, 100.0, finger: moving)
        tab.finger_up(finger: 2)
        tab.finger_up()
        expect not has_frond_moved(visit)
      }
    }
  }

  press_at(tab, vec2(480, 100), by_finger: true)
  expect has_frond_moved(visit)
}

test "a finger that's carrying an ant keeps her when another touches a panel" {
  set_time_limit(180s)
  visit = Visit()
  (tab, ant) = (visit.tab, visit.camera.pixel_of(visit.twin.foragers[1].place()).to_f64())
  tab.finger_down(css("canvas"), ant.x, ant.y)
  tab.finger_move(css("canvas"), ant.x - 40.0, ant.y)
  tab.finger_down(css("footer p"), 20.0, 8.0, finger: 2)
  tab.finger_up(finger: 2)
  expect tab.is_visible("In the air, counting nothing")
}
