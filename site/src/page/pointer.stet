// What a press of the mouse or a finger on the sand means.
import browser
import shading { Vec2 }
import extra/gestures
import ./panels
import ./session
import ./tools { Tool }
import ./viewport
import ./watched

// An `ignored` press was meant for a panel. A `still` one may yet be a tap. It and a `dragging` one
// have the tool that took hold of something, and with none a drag pans the view.
type Press = idle | ignored | still(Tool?) | dragging(Tool?) | pinching

var press = Press.idle
var pointers = gestures.Pointers.new()

// Whether the press has an ant or the frond, or is being ignored. The keys use no tool meanwhile.
pub live is_busy = @press is :ignored | :still(some(_)) | :dragging(some(_))

fn place_of(event: PointerEvent) -> Vec2 { session.camera.place_at(viewport.pixel_of(event)) }

// Sets down any ant, even one that the keys took. Pointers that are still down go on empty-handed.
pub fn let_go() {
  watched.set_down()
  @press = match @pointers.count() {
    0 => :idle
    1 => :still(none)
    else => :pinching
  }
}

pub fn begin(event: PointerEvent) {
  if event.button != 0 { return }
  @pointers.press(event)

  // A second finger begins a pinch, so the first lets go of whatever it had.
  let_go()
  if @press is :pinching { return }

  if panels.is_repeat(event) or (event.touch and not is_first_finger(event)) {
    @press = :ignored
    return
  }

  // A finger may be the first of a pinch, so nothing shows until it has tapped or dragged.
  holding = tools.take_hold(place_of(event))
  @press = :still(holding)
  if not event.touch and holding is some(tool) { tools.apply(tool, :put, place_of(event)) }
}

// The sand doesn't hear of a finger on a panel, but that may still be the other half of a pinch.
fn is_first_finger(event: PointerEvent) -> Bool {
  browser.event_of(event.handle)?.as<browser.PointerEvent>()?.is_primary == true
}

// So may a finger that lands on a panel after one on the sand, unless that one is dragging already.
pub fn begin_on_panel(event: PointerEvent) {
  panels.note_contact(event)
  if event.touch and @press is :still(_) {
    let_go()
    @press = :ignored
  }
}

pub fn move(event: PointerEvent) {
  motion = @pointers.move(event) else return
  if @press is :still(holding) { @press = :dragging(holding) }

  match @press {
    :dragging(some(tool)) => {
      tools.apply(tool, :put, place_of(event))
      tools.apply(tool, :drag, place_of(event))
    }
    // The browser passes on the first moves of a pinch, before it takes that over.
    :pinching if viewport.is_page_enlarged => {}
    // The view keeps still if the keys have taken an ant since the press began.
    :dragging(none) | :pinching if watched.world.in_hand is none => viewport.move(motion)
    else => {}
  }
}

pub fn end(event: PointerEvent) {
  is_tap = @pointers.lift(event)
  if is_tap and @press is :still(holding) {
    if event.touch and holding is some(tool) { tools.apply(tool, :put, place_of(event)) }
    tools.apply(tools.chosen, :tap, place_of(event))
  }

  let_go()
}

pub fn cancel(event: PointerEvent) {
  @pointers.cancel(event)
  let_go()
}
