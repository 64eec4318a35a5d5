// An ant's search for the nest, which winds outward from the place where its sum is zero.
import math { tau }
import shading { Vec2, direction }
import ../rules/grid { Step }
import ./ground

// The turns are near enough to each other that the nest can't hide between them.
const steps_between_turns = 14

// `wound` is how far it has turned from `start`, in radians.
pub type Spiral { start: F32, wound: F32 = 0 }

pub fn Spiral.new(start: F32) -> Spiral { Spiral { start } }

// The ant chases a point that waits for it, so after a detour it takes up where it left off.
pub fn Spiral.next_step(edit self, sum: Vec2) -> Step {
  while (@lead() - sum).length() < 2 { @wound += 0.01 }
  ground.step_along(@lead() - sum)
}

fn Spiral.lead(self) -> Vec2 {
  direction(@start + @wound) * (@wound / tau * steps_between_turns)
}
