// The meandering walk of an ant that's looking for food.
import random { Rng }
import shading { Vec2, direction, smoothstep }
import ../rules/grid { Step }
import ./ground

// `bearing` is the ant's favorite direction, and `curl` is how fast it's turning. `goal` is what
// its sum was when it last found food.
pub type Wander { pub readonly bearing: F32, curl: F32 = 0, pub goal: Vec2? = none }

pub fn Wander.new(bearing: F32) -> Wander { Wander { bearing } }

// `sum` is where the ant thinks it is. It keeps to the colony's range by that, and not by the
// truth.
pub fn Wander.next_step(edit self, heading: F32, sum: Vec2, edit rng: Rng) -> Step {
  @curl = @curl * 0.92 + ground.any_between(edit rng, -0.045, 0.045)
  if @goal is some(goal) and (goal - sum).length() < 15 { @goal = none }
  outward = match @goal {
    some(goal) => ground.turn_toward(heading, goal - sum) * 0.09
    none => ground.turn_toward(heading, direction(@bearing) * ground.range) * 0.02
  }

  inward = ground.turn_toward(heading, -sum) * smoothstep(0.92, 1.1, ground.remoteness(sum)) * 0.1
  ground.step_along(direction(heading + @curl + outward + inward))
}
