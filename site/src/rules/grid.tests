expect zero.steps() == 0
expect Offset { x: 1, y: 0 }.steps() == 1
expect Offset { x: -300, y: 400 }.steps() == 5
expect Offset { x: -300, y: 401 }.steps() == 6

test "the way back from anywhere is straight, and has no step that's too long" (x: i16, y: i16) {
  start = Offset { x, y }
  var left = start
  for _ in 0..start.steps() {
    next = left.one_step_shorter()
    expect Step.of(next.minus(left)) is not none

    // The cross product is the distance from the straight line, times that line's length.
    // Rounding may bend the way by a hundredth of that length.
    expect (start.x * next.y - start.y * next.x).abs() <= (start.steps() * stride).pow(2) / 100
    left = next
  }

  expect left == zero
}
