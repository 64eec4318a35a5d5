// What the mouse, the fingers and the arrow keys do on the sand.
import shading { Vec2, vec2 }
import extra/gestures { Motion }
import ./session

pub type Tool = plant | shade

pub var tool = Tool.plant
var pointers = gestures.Pointers.new()

pub fn choose(chosen: Tool) { @tool = chosen }

pub fn press(event: PointerEvent) {
  if event.button != 0 { return }
  @pointers.press(event)
  if @pointers.count() == 1 and @tool == :shade { session.cast_shade(place_of(event)) }
}

pub fn move(event: PointerEvent) {
  motion = @pointers.move(event) else return
  if motion.pointer_count == 1 and @tool == :shade {
    session.cast_shade(place_of(event))
  } else {
    move_view(motion)
  }
}

pub fn lift(event: PointerEvent) {
  is_tap = @pointers.lift(event)
  if is_tap and @tool == :plant { session.plant_or_pull(place_of(event)) }
}

pub fn cancel(event: PointerEvent) { @pointers.cancel(event) }

pub fn turn_wheel(event: PointerEvent) { move_view(gestures.wheel(event, always_zooms: true)) }

pub fn press_key(event: KeyEvent) {
  window = session.camera.window.to_f64()
  if gestures.key(event, window.x, window.y) is some(motion) { move_view(motion) }
}

fn move_view(motion: Motion) {
  to = pixel(motion.x, motion.y)
  session.drag_view(to - pixel(motion.dx, motion.dy), to, F32(motion.scale))
}

fn pixel(x: F64, y: F64) -> Vec2 { vec2(F32(x), F32(y)) }

fn place_of(event: PointerEvent) -> Vec2 { session.camera.place_at(pixel(event.x, event.y)) }
