// Panning and zooming the view of the sand, and when a pinch is left to the browser instead.
import browser
import shading { Vec2, vec2 }
import extra/gestures { Motion }
import ./session

// A pinch on a panel enlarges the whole page, which may leave nothing on the screen but sand. So
// until the page is its own size again, a pinch on the sand is left to the browser too.
pub var is_page_enlarged = false

task watch_page_size {
  visible = window.visual_viewport else return
  loop {
    @is_page_enlarged = visible.scale > 1.001
    _ = await visible.next_resize()
  }
}

fn pixel(x: F64, y: F64) -> Vec2 { vec2(F32(x), F32(y)) }

pub fn pixel_of(event: PointerEvent) -> Vec2 { pixel(event.client_x, event.client_y) }

pub fn move(motion: Motion) {
  to = pixel(motion.x, motion.y)
  session.drag_view(to - pixel(motion.dx, motion.dy), to, F32(motion.scale))
}

// A pinch on a trackpad comes as a turn of the wheel with Ctrl held.
pub fn turn_wheel(event: PointerEvent) {
  if event.ctrl and @is_page_enlarged { return }

  event.prevent_default()
  in_window = PointerEvent { ..event, x: event.client_x, y: event.client_y }
  move(gestures.wheel(in_window, always_zooms: true))
}
