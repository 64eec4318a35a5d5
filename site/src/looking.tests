// Helpers for tests that open the page, and look at its picture and its words.
import shading { Vec2, direction, vec2 }
import test_tabs { BrowserTab, TestColor, css, open_blank_tab, wait }
import ./desert/staging { forager_44, hopeless_spot }
import ./desert/world { World }
import ./picture/camera { Camera }

const frame_time = 200ms
const ticks_per_frame = 6

// The world is the same on every visit, so a `twin` of it, seen through `camera`, can say where
// things ought to be drawn. A helper with "both" in its name does the same to the page and to
// these. Any other leaves them alone.
pub data Visit { tab: BrowserTab, twin: World, camera: Camera }

// The GPU is drawn in software, so the window is small, and it's only drawn for a look.
pub fn Visit.new(width: Int = 640, height: Int = 400, has_touch_screen: Bool = false) -> Visit {
  tab = open_blank_tab()
  tab.add_gpu()
  if has_touch_screen { tab.add_touch_screen() }
  tab.resize(width, height)
  tab.set_frame_rate(5)
  tab.visit("/")
  tab.set_gpu_drawing(false)
  Visit { tab, twin: World.opening(), camera: Camera { window: vec2(F32(width), F32(height)) } }
}

// ## The picture

pub fn Visit.draw_frame(self) {
  @tab.set_gpu_drawing(true)
  wait(frame_time)
  @tab.set_gpu_drawing(false)
}

// This reads the last frame that was drawn.
pub fn Visit.color_at(self, place: Vec2) -> TestColor {
  pixel = @camera.pixel_of(place)
  @tab.color_at(css("canvas"), F64(pixel.x), F64(pixel.y))
}

// This draws a new frame first.
pub fn Visit.colors_at(self, places: [Vec2]) -> List<TestColor> {
  @draw_frame()
  places.map(place => @color_at(place))
}

// Whether the last frame has the nest where `camera` puts it. An ant may hide part of the hole.
pub fn Visit.shows_nest(self) -> Bool {
  [-3, 0, 3].any(east => @color_at(vec2(F32(east), 0)).r < 60)
}

// How many of 72 places round the circle are blue. Dashes cover a little over half of them.
pub fn Visit.blue_round(self, center: Vec2, radius: F32) -> Int {
  List
    .filled_by(72, k => @color_at(center + direction(F32(k) * 0.41) * radius))
    .count(color => color.b > color.r + 60 and color.g > color.r)
}

// The words on the page, and the colors around each of these places.
pub fn Visit.appearance(self, places: [Vec2]) -> (Text, List<TestColor>) {
  around = places.flat_map(place => List.filled_by(5, k => place + direction(F32(k)) * F32(k * 2)))
  colors = @colors_at(around)
  (@tab.screen(), colors)
}

pub fn is_sand(color: TestColor) -> Bool {
  color.r > 170 and color.r > color.g + 35 and color.g > color.b + 30
}

pub fn is_silver(color: TestColor) -> Bool { color.b > 150 and color.b > color.r - 25 }

pub fn is_magenta(color: TestColor) -> Bool { color.r > color.g + 90 and color.b > color.g + 20 }

pub fn is_clear_of_ants(world: World, place: Vec2) -> Bool {
  world.foragers.all(worker => not worker.is_out() or (worker.place() - place).length() > 10)
}

// ## The card

pub const searching = "The nest isn't here. Searching"
pub const fainted = "Fainted. Only shade can save her"
pub const lost_card = "Forager 44: Lost to the heat"
pub const put_back = "Put her back"
pub const too_hot = "Too hot to put back"

// All that the card says, but for its labels, its caption, her outlook and its buttons.
pub fn Visit.card(self) -> Text { @tab.texts(css("aside :is(h2, p, dd)")).join(": ") }

pub fn Visit.error_rows(self) -> List<Text> { @tab.texts(css(".error :is(dt, dd)")) }

pub fn Visit.outlook(self) -> Text { @tab.texts(css(".outlook")).join("") }

// ## Acting on the page alone

pub fn middle_of(tab: BrowserTab, target: Str) -> Vec2 {
  box = tab.bounding_box(target)
  vec2(F32(box.x + box.width / 2.0), F32(box.y + box.height / 2.0))
}

pub fn Visit.point_at(self, place: Vec2) {
  pixel = @camera.pixel_of(place)
  @tab.point_at(css("canvas"), F64(pixel.x), F64(pixel.y))
}

pub fn Visit.drag(self, from: Vec2, to: Vec2) {
  @point_at(from)
  @tab.pointer_down()
  @point_at(to)
  @tab.pointer_up()
}

pub fn Visit.tap(self, place: Vec2) { @drag(place, place) }

// Follows a forager by the button, which doesn't touch her.
pub fn Visit.follow(self, id: Int) {
  for _ in @twin.foragers {
    @tab.press_in("Follow the next ant", "enter")
    if @tab.is_visible("Forager {@twin.foragers[id].number}") { return }
  }

  panic("she isn't out")
}

// ## Acting on both the page and its twin

fn Visit.on_a_pixel(self, place: Vec2) -> Vec2 {
  @camera.place_at(@camera.pixel_of(place).map(shading.round))
}

// Each of these three needs its tool to have been chosen.
pub fn Visit.carry_in_both(edit self, id: Int, to: Vec2) {
  from = @twin.foragers[id].place()
  on_a_pixel = @on_a_pixel(to)
  @drag(from, on_a_pixel)
  @twin.pick_up(from, 1)
  @twin.carry_to(on_a_pixel)
  @twin.set_down()
}

pub fn Visit.plant_in_both(edit self, place: Vec2) {
  @tap(@on_a_pixel(place))
  @twin.shade.plant_or_pull(@on_a_pixel(place))
}

pub fn Visit.cast_shade_in_both(edit self, place: Vec2) {
  @tap(@on_a_pixel(place))
  @twin.shade.frond = @on_a_pixel(place)
}

pub fn Visit.put_back_in_both(edit self, id: Int) {
  @tab.click(put_back)
  @twin.put_back(id)
}

// Goes as far out as the camera will, about the middle of the window.
pub fn Visit.zoom_out_in_both(edit self) {
  for _ in 0..10 { @tab.press_in(css("canvas"), "-") }
  @camera.zoom = 0.5
}

// ## Letting time pass in both

// Goes on by a frame, without drawing it.
pub fn Visit.skip_frame_in_both(edit self) {
  wait(frame_time)
  for _ in 0..ticks_per_frame { @twin.tick() }
}

// Goes on by as many frames as it takes, without drawing any.
pub fn Visit.skip_in_both_until(edit self, is_ready: fn(World) -> Bool) {
  var skipped = 0s
  while not is_ready(@twin) {
    for _ in 0..ticks_per_frame { @twin.tick() }
    skipped += frame_time
    if skipped > 11m { panic("it never happened") }
  }

  wait(skipped)
}

// Goes on to the first frame that's ready, and draws it.
pub fn Visit.look_in_both_when(edit self, is_ready: fn(World) -> Bool) {
  for _ in 0..ticks_per_frame { @twin.tick() }
  @skip_in_both_until(is_ready)
  @draw_frame()
}

pub fn Visit.look_in_both(edit self) { @look_in_both_when(_ => true) }

// Goes on to the very tick on which Forager 44 turns back, which is half way through a frame.
pub fn Visit.skip_in_both_to_her_turn(edit self) {
  @tab.set_frame_rate(10)
  wait(frame_time / 2)
  @tab.set_frame_rate(5)
  for _ in 0..ticks_per_frame / 2 { @twin.tick() }
  @skip_in_both_until(world => world.foragers[forager_44].ant.errand == :homing)
}

// ## Scenes

// In a window of 1280 by 800, a stalk that's planted here at once is soon visited by Forager 38.
pub const stalk_pixel = vec2(904, 278)

// The page is paused as Forager 44 turns back, with all her range in view.
pub fn visit_paused_at_her_turn() -> Visit {
  var visit = Visit(width: 1280, height: 800)
  visit.skip_in_both_to_her_turn()
  visit.tab.click("Pause")
  visit.zoom_out_in_both()
  visit
}

// Forager 44 was carried too far, and has just fainted, 217 steps west and 59 south of the nest.
pub fn visit_at_her_faint(width: Int = 640, height: Int = 400) -> Visit {
  var visit = Visit(width: width, height: height)
  visit.carry_in_both(forager_44, hopeless_spot)
  visit.skip_in_both_until(world => world.foragers[forager_44].activity == :fainted)
  expect visit.tab.is_visible("11:56:15") and visit.card().starts_with("Forager 44: {fainted}")
  visit
}

// The page is paused at that faint, and the call for shade has put her in the middle of the window.
pub fn visit_called_to_her() -> Visit {
  var visit = visit_at_her_faint(width: 960, height: 600)
  visit.tab.click("Pause")
  visit.tab.click("1 ant needs shade!")
  visit.camera.center = visit.twin.foragers[forager_44].place()
  expect visit.outlook() == "Lost in 40 s"
  visit
}
