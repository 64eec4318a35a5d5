// Places and steps, in whole grains of sand. x runs east and y runs south, from the nest.

// A full step is this many grains long.
pub const stride = 100

// Rounding a step to whole grains can lengthen it a little.
const longest_step = stride + 2

pub data Offset { x: Int, y: Int }

pub type Step = Offset
  where -longest_step <= it.x <= longest_step
    and -longest_step <= it.y <= longest_step
    and it.x * it.x + it.y * it.y <= longest_step * longest_step

pub const zero = Offset { x: 0, y: 0 }

pub fn Offset.plus(self, other: Offset) -> Offset {
  claim result.x == @x + other.x and result.y == @y + other.y

  Offset { x: @x + other.x, y: @y + other.y }
}

pub fn Offset.minus(self, other: Offset) -> Offset {
  claim result.x == @x - other.x and result.y == @y - other.y

  Offset { x: @x - other.x, y: @y - other.y }
}

spec fn is_within(offset: Offset, steps: Int) -> Bool {
  offset.x * offset.x + offset.y * offset.y <= steps * steps * stride * stride
}

// The fewest full steps that cover this offset in a straight line.
pub fn Offset.steps(self) -> Int {
  claim result >= 0 and is_within(self, result)
  claim result == 0 or not is_within(self, result - 1)
  claim (result == 0) == (self == zero)

  square = (@x * @x + @y * @y).ceil_div(stride * stride)
  root = square.isqrt()
  if root * root == square { root } else { root + 1 }
}

// What's left of this offset after one step straight toward zero.
pub fn Offset.one_step_shorter(self) -> Offset {
  claim result.steps() <= max(@steps() - 1, 0)

  steps = @steps()
  if steps <= 1 { return zero }
  shorter = Offset { x: shrink(@x, steps), y: shrink(@y, steps) }
  proof shrinking_saves_a_step(self, shorter, steps)
  shorter
}

// The step that leads from this offset straight toward zero.
pub fn Offset.step_back(self) -> Step { @one_step_shorter().minus(self) }

// Takes one of `parts` equal parts off a length, and rounds toward zero.
fn shrink(length: Int, parts: Int) -> Int {
  require parts >= 2
  claim is_shrunk(length, result, parts)

  size = length.abs() * (parts - 1) / parts
  proof squares_keep_order(size * parts, length.abs() * (parts - 1))
  if length < 0 { -size } else { size }
}

// ## Lemmas

spec fn is_shrunk(length: Int, shrunk: Int, parts: Int) -> Bool {
  shrunk * shrunk * parts * parts <= length * length * (parts - 1) * (parts - 1)
}

proof fn squares_keep_order(small: Int, large: Int) {
  require 0 <= small <= large
  claim small * small <= large * large
}

proof fn shrinking_saves_a_step(whole: Offset, shrunk: Offset, steps: Int) {
  require steps >= 2 and is_within(whole, steps)
  require is_shrunk(whole.x, shrunk.x, steps) and is_shrunk(whole.y, shrunk.y, steps)
  claim is_within(shrunk, steps - 1)

  fewer_squared = (steps - 1) * (steps - 1)
  mul_monotonic(
    whole.x * whole.x + whole.y * whole.y,
    steps * steps * stride * stride,
    fewer_squared,
  )
}
