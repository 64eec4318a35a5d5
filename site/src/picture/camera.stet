// Which part of the desert the window shows.
import shading { Camera2d, Vec2, clamp, sqrt, vec2 }
import ../desert/ground

const least_zoom = 0.5
const most_zoom = 6

// `window` is in CSS pixels.
pub data Camera { window: Vec2 = vec2(1280, 800), center: Vec2 = Vec2.zero(), zoom: F32 = 1 }

// How many CSS pixels a step covers. A window of any shape begins by showing the same area of sand.
pub fn Camera.scale(self) -> F32 {
  sqrt(@window.x * @window.y / (ground.range.x * ground.range.y)) * 0.46 * @zoom
}

pub fn Camera.place_at(self, pixel: Vec2) -> Vec2 { @center + (pixel - @window / 2) / @scale() }

pub fn Camera.pixel_of(self, place: Vec2) -> Vec2 { (place - @center) * @scale() + @window / 2 }

pub fn Camera.bounds(self) -> Camera2d {
  Camera2d { top_left: @place_at(Vec2.zero()), size: @window / @scale() }
}

pub fn Camera.pan_to(edit self, place: Vec2) { @center = place }

// Zooms by `growth`, and slides the sand that was under one pixel to another. The middle of the
// window goes no farther out than the colony's range or the `ants`, so the viewer can't go astray.
// If it's beyond them already, it isn't pulled back.
pub fn Camera.drag(edit self, from: Vec2, to: Vec2, growth: F32, ants: [Vec2]) {
  var northwest = @center.min(-ground.range), southeast = @center.max(ground.range)
  for ant in ants {
    (northwest, southeast) = (northwest.min(ant), southeast.max(ant))
  }

  held = @place_at(from)
  @zoom = clamp(@zoom * growth, least_zoom, most_zoom)
  @pan_to((@center + held - @place_at(to)).max(northwest).min(southeast))
}

test "the sand under the pointer stays under it" {
  var camera = Camera {}
  held = camera.place_at(vec2(900, 300))
  camera.drag(vec2(900, 300), vec2(850, 420), 2.5, [])
  expect (camera.pixel_of(held) - vec2(850, 420)).length() < 0.01
}

test "with no ant beyond it, the camera can't leave the range, or zoom without end" {
  var camera = Camera {}
  camera.drag(vec2(90_000, 90_000), vec2(0, 0), 0, [])
  expect camera.center == ground.range and camera.zoom == least_zoom
}

test "a drag goes as far as the farthest ant, and no farther" {
  var camera = Camera {}
  camera.drag(vec2(0, 90_000), vec2(90_000, 0), 1, [vec2(-647, -61), vec2(-217, 600)])
  expect camera.center == vec2(-647, 600)
}
