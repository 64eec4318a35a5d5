// What each tool does. The pointer and the keys only say where and when.
import shading { Vec2 }
import ./session
import ./watched

// Ants are small and quick, so Lift catches the nearest one within this many pixels.
const catching_pixels = 30

pub type Tool = lift | plant | shade

// A tool is `put` at a place when it's pressed there, and again at each move. A move is then also a
// `drag`, and a press that ends with no move is a `tap`.
pub type Stroke = put | drag | tap

pub var chosen = Tool.lift

pub fn choose(tool: Tool) { @chosen = tool }

// Begins a press, and gives the chosen tool if it has something to drag from here. Nothing shows
// until that's `put`.
pub fn take_hold(place: Vec2) -> Tool? {
  match @chosen {
    :lift => {
      watched.pick_up(place, max(catching_pixels / session.camera.scale(), 8))
      if watched.world.in_hand is none { none } else { :lift }
    }
    :plant => none
    :shade => :shade
  }
}

pub fn apply(tool: Tool, stroke: Stroke, place: Vec2) {
  match (tool, stroke) {
    (:lift, :put) => session.follow_held()
    (:lift, :drag) => watched.change((edit world) => world.carry_to(place))
    (:plant, :tap) => watched.change((edit world) => world.shade.plant_or_pull(place))
    (:shade, :put) => watched.change((edit world) => { world.shade.frond = place })
    else => {}
  }
}
