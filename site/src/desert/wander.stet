// The meandering walk of an ant that's looking for food.
import random { Rng }
import shading { Vec2, direction, smoothstep }
import ../rules/grid { Step }
import ./ground

// `bearing` is the ant's favorite direction, and `curl` is how fast it's turning.
pub type Wander { bearing: F32, curl: F32 = 0 }

pub fn Wander.new(bearing: F32) -> Wander { Wander { bearing } }

// `sum` is where the ant thinks it is. It keeps to the colony's range by that, and not by the
// truth.
pub fn Wander.next_step(edit self, heading: F32, sum: Vec2, edit rng: Rng) -> Step {
  @curl = @curl * 0.92 + ground.any_between(edit rng, -0.045, 0.045)
  outward = ground.turn_toward(heading, direction(@bearing) * ground.range) * 0.018
  inward = ground.turn_toward(heading, -sum) * smoothstep(0.92, 1.1, ground.remoteness(sum)) * 0.1
  ground.step_along(direction(heading + @curl + outward + inward))
}
