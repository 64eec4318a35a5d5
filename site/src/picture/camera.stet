// Which part of the desert the window shows.
import shading { Camera2d, Vec2, sqrt, vec2 }
import ../desert/ground

// `window` is in CSS pixels.
pub data Camera { window: Vec2 = vec2(1280, 800), center: Vec2 = Vec2.zero(), zoom: F32 = 1 }

// How many CSS pixels a step covers. A window of any shape begins by showing the same area of sand.
pub fn Camera.scale(self) -> F32 {
  sqrt(@window.x * @window.y / (ground.range.x * ground.range.y)) * 0.46 * @zoom
}

pub fn Camera.place_at(self, pixel: Vec2) -> Vec2 { @center + (pixel - @window / 2) / @scale() }

pub fn Camera.pixel_of(self, place: Vec2) -> Vec2 { (place - @center) * @scale() + @window / 2 }

pub fn Camera.bounds(self) -> Camera2d {
  Camera2d { top_left: @place_at(Vec2.zero()), size: @window / @scale() }
}
