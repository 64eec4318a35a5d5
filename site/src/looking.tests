// Helpers for tests that open the page and look at its picture.
import shading { Vec2, vec2 }
import test_tabs { BrowserTab, TestColor, css, open_blank_tab, wait }
import ./desert/world { World }
import ./picture/camera { Camera }

// The GPU is drawn in software, so the window is small, and it's only drawn for a look.
pub const view_of_page = Camera { window: vec2(640, 400) }

pub fn open_desert() -> BrowserTab {
  tab = open_blank_tab()
  tab.add_gpu()
  tab.resize(640, 400)
  tab.set_frame_rate(5)
  tab.visit("/")
  tab.set_gpu_drawing(false)
  tab
}

// Lets a fifth of a second pass, and draws that frame.
pub fn look(tab: BrowserTab) {
  tab.set_gpu_drawing(true)
  wait(200ms)
  tab.set_gpu_drawing(false)
}

pub fn color_at(tab: BrowserTab, place: Vec2, seen_by: Camera = view_of_page) -> TestColor {
  pixel = seen_by.pixel_of(place)
  tab.color_at(css("canvas"), F64(pixel.x), F64(pixel.y))
}

pub fn is_sand(color: TestColor) -> Bool {
  color.r > 170 and color.r > color.g + 35 and color.g > color.b + 30
}

// The world is the same on every visit, so a twin of it can say where things ought to be drawn.
pub fn twin_after(time: Duration) -> World {
  var twin = World.opening()
  for _ in 0..time.ms() * 30 / 1000 { twin.tick() }
  twin
}

pub fn is_silver(color: TestColor) -> Bool { color.b > 150 and color.b > color.r - 25 }
