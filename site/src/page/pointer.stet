// What the mouse, the fingers and the keys do on the sand.
import browser
import shading { Vec2, vec2 }
import extra/gestures { Motion }

import ./session
import ./watched

// Ants are small and quick, so a press catches the nearest one within this many pixels.
const catching_pixels = 30

// Shift and an arrow move the crosshairs this far, so no ant can lie out of their reach.
const aiming_pixels = 20

// A press this soon after one on a panel, and this near it, is the rest of a double click.
const repeat_ms = 500.0
const repeat_pixels = 20

pub type Tool = lift | plant | shade

// What a drag would move, or else that the keys have an ant.
type Grip = sand | ant | frond | nothing | ant_by_keys

// Where in the window a pointer went down or came up, and when.
data Contact { pixel: Vec2, time: F64 }

pub var tool = Tool.lift
var grip = Grip.sand
var is_dragging = false
var pointers = gestures.Pointers.new()
var panel_contacts = List<Contact>()

// How far the keyboard's crosshairs have been moved from the middle of the window, in pixels.
var aim = Vec2.zero()
pub live crosshairs = (session.camera.window / 2 + @aim).max(Vec2.zero()).min(session.camera.window)

// A pinch on a panel enlarges the whole page, which may leave nothing on the screen but sand. So
// until the page is its own size again, a pinch on the sand is left to the browser too.
pub var is_page_enlarged = false

task watch_page_size {
  viewport = window.visual_viewport else return
  loop {
    @is_page_enlarged = viewport.scale > 1.001
    _ = await viewport.next_resize()
  }
}

pub fn choose(chosen: Tool) { @tool = chosen }

pub fn press(event: PointerEvent) {
  if event.button != 0 { return }
  @pointers.press(event)

  // A second finger begins a pinch, so the first lets go of whatever it had.
  let_go()
  if @pointers.count() > 1 { return }

  if repeats_panel_press(event) or (event.touch and not is_first_finger(event)) {
    @grip = :nothing
    return
  }

  if @tool == :lift and pick_up(place_of(event)) { @grip = :ant }
  if @tool == :shade { @grip = :frond }

  // A finger may be the first of a pinch, so nothing shows until it has tapped or dragged.
  if not event.touch { use_grip(place_of(event)) }
}

// The sand doesn't hear of a finger on a panel, but that may still be the other half of a pinch.
fn is_first_finger(event: PointerEvent) -> Bool {
  browser.event_of(event.handle)?.as<browser.PointerEvent>()?.is_primary == true
}

pub fn press_panel(event: PointerEvent) {
  note_panel_contact(event)
  if event.touch and @pointers.count() == 1 and not @is_dragging {
    let_go()
    @grip = :nothing
  }
}

// The panel may be gone by the time of the next press, so this one is remembered.
pub fn note_panel_contact(event: PointerEvent) {
  @panel_contacts.retain(contact => event.time_stamp - contact.time <= repeat_ms)
  @panel_contacts.push(Contact { pixel: pixel_of(event), time: event.time_stamp })
}

fn repeats_panel_press(event: PointerEvent) -> Bool {
  @panel_contacts.any(
    contact => event.time_stamp - contact.time <= repeat_ms
      and (contact.pixel - pixel_of(event)).length() <= repeat_pixels
  )
}

fn pick_up(place: Vec2) -> Bool {
  watched.pick_up(place, max(catching_pixels / session.camera.scale(), 8))
  watched.world.in_hand is not none
}

fn use_grip(place: Vec2) {
  if @grip == :ant { session.follow_held() }
  if @grip == :frond {
    watched.change((edit world) => { world.shade.frond = place })
  }
}

pub fn move(event: PointerEvent) {
  motion = @pointers.move(event) else return

  // The browser passes on the first moves of a pinch, before it takes that over.
  if @is_page_enlarged and motion.pointer_count > 1 { return }

  @is_dragging = true
  use_grip(place_of(event))
  if @grip == :sand { move_view(motion) }
  if @grip == :ant {
    watched.change((edit world) => world.carry_to(place_of(event)))
  }
}

pub fn release(event: PointerEvent) {
  is_tap = @pointers.lift(event)
  if is_tap and event.touch { use_grip(place_of(event)) }
  if is_tap and @tool == :plant and @grip != :nothing {
    watched.change((edit world) => world.shade.plant_or_pull(place_of(event)))
  }

  let_go()
}

pub fn cancel(event: PointerEvent) {
  @pointers.cancel(event)
  let_go()
}

fn let_go() {
  watched.set_down()
  @grip = :sand
  @is_dragging = false
}

// A pinch on a trackpad comes as a turn of the wheel with Ctrl held.
pub fn turn_wheel(event: PointerEvent) {
  if event.ctrl and @is_page_enlarged { return }

  event.prevent_default()
  in_window = PointerEvent { ..event, x: event.client_x, y: event.client_y }
  move_view(gestures.wheel(in_window, always_zooms: true))
}

table arrow(key: Str) -> Vec2? {
  "ArrowLeft"  => vec2(-1, 0)
  "ArrowRight" => vec2(1, 0)
  "ArrowUp"    => vec2(0, -1)
  "ArrowDown"  => vec2(0, 1)
  else         => none
}

pub fn press_key(event: KeyEvent) {
  if event.key is "Enter" | " " {
    if not event.repeat { use_tool_at_crosshairs() }
    return
  }

  window = session.camera.window
  if event.shift and arrow(event.key) is some(way) {
    @aim = @crosshairs + way * aiming_pixels - window / 2
  } else {
    move_view(gestures.key(event, F64(window.x), F64(window.y)) else return)
  }

  if @grip == :ant_by_keys {
    watched.change((edit world) => world.carry_to(session.camera.place_at(@crosshairs)))
  }
}

// One press takes hold of an ant, and the next lets her go.
fn use_tool_at_crosshairs() {
  if @grip != :sand { return let_go() }

  place = session.camera.place_at(@crosshairs)
  match @tool {
    :lift => if pick_up(place) {
      @grip = :ant_by_keys
      session.follow_held()
    }
    :plant => watched.change((edit world) => world.shade.plant_or_pull(place))
    :shade => watched.change((edit world) => { world.shade.frond = place })
  }
}

// The keys can't let go of an ant once the focus is elsewhere.
pub fn lose_focus() {
  if @grip == :ant_by_keys { let_go() }
}

fn move_view(motion: Motion) {
  to = pixel(motion.x, motion.y)
  session.drag_view(to - pixel(motion.dx, motion.dy), to, F32(motion.scale))
}

fn pixel(x: F64, y: F64) -> Vec2 { vec2(F32(x), F32(y)) }

fn pixel_of(event: PointerEvent) -> Vec2 { pixel(event.client_x, event.client_y) }

fn place_of(event: PointerEvent) -> Vec2 { session.camera.place_at(pixel_of(event)) }
