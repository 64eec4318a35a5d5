// What the keys do while the sand has the focus. The toolbar's shortcuts are in toolbar.stet.
import shading { Vec2, vec2 }
import extra/gestures
import ./pointer
import ./session
import ./tools
import ./viewport
import ./watched

// Shift and an arrow move the crosshairs this far, so no ant can lie out of their reach.
const aiming_pixels = 20

// How far the crosshairs have been moved from the middle of the window, in pixels.
var aim = Vec2.zero()
pub live crosshairs = (session.camera.window / 2 + @aim).max(Vec2.zero()).min(session.camera.window)

// An ant that's in the hand is the keys' unless a pointer has her.
live has_ant = watched.world.in_hand is not none and not pointer.is_busy

table arrow(key: Str) -> Vec2? {
  "ArrowLeft"  => vec2(-1, 0)
  "ArrowRight" => vec2(1, 0)
  "ArrowUp"    => vec2(0, -1)
  "ArrowDown"  => vec2(0, 1)
  else         => none
}

pub fn press(event: KeyEvent) {
  if event.key is "Enter" | " " {
    if not event.repeat { tap_or_let_go() }
    return
  }

  window = session.camera.window
  if event.shift and arrow(event.key) is some(way) {
    @aim = @crosshairs + way * aiming_pixels - window / 2
  } else {
    viewport.move(gestures.key(event, F64(window.x), F64(window.y)) else return)
  }

  if @has_ant {
    tools.apply(:lift, :drag, session.camera.place_at(@crosshairs))
  }
}

// This is a tap at the crosshairs, but that an ant stays in the hand until the next one.
fn tap_or_let_go() {
  if @has_ant or pointer.is_busy { return pointer.let_go() }

  place = session.camera.place_at(@crosshairs)
  if tools.take_hold(place) is some(tool) { tools.apply(tool, :put, place) }
  tools.apply(tools.chosen, :tap, place)
}

// The keys can't let go of an ant once the focus is elsewhere.
pub fn lose_focus() {
  if @has_ant { pointer.let_go() }
}
