// Helpers for tests that open the page and look at its picture.
import shading { Vec2, vec2 }
import test_tabs { BrowserTab, TestColor, css, open_blank_tab, wait }
import ./desert/world { World }
import ./picture/camera { Camera }

const frame_time = 200ms
const ticks_per_frame = 6

// The world is the same on every visit, so a `twin` of it can say where things ought to be drawn.
pub data Visit { tab: BrowserTab, twin: World, camera: Camera }

// The GPU is drawn in software, so the window is small, and it's only drawn for a look.
pub fn Visit.new(width: Int = 640, height: Int = 400, has_touch_screen: Bool = false) -> Visit {
  tab = open_blank_tab()
  tab.add_gpu()
  if has_touch_screen { tab.add_touch_screen() }
  tab.resize(width, height)
  tab.set_frame_rate(5)
  tab.visit("/")
  tab.set_gpu_drawing(false)
  Visit { tab, twin: World.opening(), camera: Camera { window: vec2(F32(width), F32(height)) } }
}

// Goes on to the first frame that's ready, and draws it.
pub fn Visit.look_when(edit self, is_ready: fn(World) -> Bool) {
  var skipped = 0s
  loop {
    for _ in 0..ticks_per_frame { @twin.tick() }
    if is_ready(@twin) { break }
    skipped += frame_time
    if skipped > 11m { panic("it never happened") }
  }

  wait(skipped)
  @tab.set_gpu_drawing(true)
  wait(frame_time)
  @tab.set_gpu_drawing(false)
}

pub fn Visit.look(edit self) { @look_when(_ => true) }

// Goes on by a frame, without drawing it.
pub fn Visit.skip_frame(edit self) {
  wait(frame_time)
  for _ in 0..ticks_per_frame { @twin.tick() }
}

// Goes on by as many frames as it takes, without drawing any.
pub fn Visit.skip_until(edit self, is_ready: fn(World) -> Bool) {
  var skipped = 0s
  while not is_ready(@twin) {
    for _ in 0..ticks_per_frame { @twin.tick() }
    skipped += frame_time
    if skipped > 11m { panic("it never happened") }
  }

  wait(skipped)
}

// Goes on to the very tick on which Forager 44 turns back, which is half way through a frame.
pub fn Visit.skip_to_her_turn(edit self) {
  @tab.set_frame_rate(10)
  wait(frame_time / 2)
  @tab.set_frame_rate(5)
  for _ in 0..ticks_per_frame / 2 { @twin.tick() }
  @skip_until(world => world.foragers[43].ant.errand == :homing)
}

// Goes as far out as the camera will, about the middle of the window.
pub fn Visit.zoom_out(edit self) {
  for _ in 0..10 { @tab.press_in(css("canvas"), "-") }
  @camera.zoom = 0.5
}

pub fn Visit.color_at(self, place: Vec2) -> TestColor {
  pixel = @camera.pixel_of(place)
  @tab.color_at(css("canvas"), F64(pixel.x), F64(pixel.y))
}

pub fn Visit.point_at(self, place: Vec2) {
  pixel = @camera.pixel_of(place)
  @tab.point_at(css("canvas"), F64(pixel.x), F64(pixel.y))
}

pub fn Visit.drag(self, from: Vec2, to: Vec2) {
  @point_at(from)
  @tab.pointer_down()
  @point_at(to)
  @tab.pointer_up()
}

fn Visit.on_a_pixel(self, place: Vec2) -> Vec2 {
  @camera.place_at(@camera.pixel_of(place).map(shading.round))
}

// Drags a forager to a place, in both the page and its twin.
pub fn Visit.carry(edit self, id: Int, to: Vec2) {
  from = @twin.foragers[id].place()
  on_a_pixel = @on_a_pixel(to)
  @drag(from, on_a_pixel)
  @twin.pick_up(from, 1)
  @twin.carry_to(on_a_pixel)
  @twin.set_down()
}

pub fn Visit.tap(self, place: Vec2) { @drag(place, place) }

// With Shade chosen, moves the frond in both the page and its twin.
pub fn Visit.cast_shade(edit self, place: Vec2) {
  @tap(@on_a_pixel(place))
  @twin.shade.frond = @on_a_pixel(place)
}

// Follows a forager by the button, which doesn't touch her.
pub fn Visit.follow(self, id: Int) {
  for _ in @twin.foragers {
    @tab.press_in("Follow the next ant", "enter")
    if @tab.is_visible("Forager {@twin.foragers[id].number}") { return }
  }

  panic("she isn't out")
}

pub fn is_sand(color: TestColor) -> Bool {
  color.r > 170 and color.r > color.g + 35 and color.g > color.b + 30
}

pub fn is_silver(color: TestColor) -> Bool { color.b > 150 and color.b > color.r - 25 }

pub fn is_clear_of_ants(world: World, place: Vec2) -> Bool {
  world.foragers.all(worker => not worker.is_out() or (worker.place() - place).length() > 10)
}
