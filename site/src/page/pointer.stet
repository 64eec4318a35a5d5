// What the mouse, the fingers and the arrow keys do on the sand.
import shading { Vec2, vec2 }
import extra/gestures { Motion }

import ./session

// Ants are small and quick, so a press catches the nearest one within this many pixels.
const catching_pixels = 30

pub type Tool = lift | plant | shade

// What a drag would move.
type Grip = sand | ant | frond

pub var tool = Tool.lift
var grip = Grip.sand
var pointers = gestures.Pointers.new()

pub fn choose(chosen: Tool) { @tool = chosen }

pub fn press(event: PointerEvent) {
  if event.button != 0 { return }
  @pointers.press(event)

  // A second finger begins a pinch, so the first lets go of whatever it had.
  let_go()
  if @pointers.count() > 1 { return }

  reach = max(catching_pixels / session.camera.scale(), 8)
  if @tool == :lift and session.pick_up(place_of(event), reach) { @grip = :ant }
  if @tool == :shade { @grip = :frond }

  // A finger may be the first of a pinch, so nothing shows until it has tapped or dragged.
  if not event.touch { use_grip(place_of(event)) }
}

fn use_grip(place: Vec2) {
  if @grip == :ant { session.follow_held() }
  if @grip == :frond { session.cast_shade(place) }
}

pub fn move(event: PointerEvent) {
  motion = @pointers.move(event) else return
  use_grip(place_of(event))
  if @grip == :sand { move_view(motion) }
  if @grip == :ant { session.carry_to(place_of(event)) }
}

pub fn release(event: PointerEvent) {
  is_tap = @pointers.lift(event)
  if is_tap and event.touch { use_grip(place_of(event)) }
  if is_tap and @tool == :plant { session.plant_or_pull(place_of(event)) }
  let_go()
}

pub fn cancel(event: PointerEvent) {
  @pointers.cancel(event)
  let_go()
}

fn let_go() {
  session.set_down()
  @grip = :sand
}

pub fn turn_wheel(event: PointerEvent) { move_view(gestures.wheel(event, always_zooms: true)) }

pub fn press_key(event: KeyEvent) {
  window = session.camera.window.to_f64()
  if gestures.key(event, window.x, window.y) is some(motion) { move_view(motion) }
}

fn move_view(motion: Motion) {
  to = pixel(motion.x, motion.y)
  session.drag_view(to - pixel(motion.dx, motion.dy), to, F32(motion.scale))
}

fn pixel(x: F64, y: F64) -> Vec2 { vec2(F32(x), F32(y)) }

fn place_of(event: PointerEvent) -> Vec2 { session.camera.place_at(pixel(event.x, event.y)) }
