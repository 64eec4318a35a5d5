import math { tau }

const places_round = 720

// The depth of the frond's shadow all round a circle about its middle.
fn depths_round(steps: F32, time: F32) -> List<F32> {
  List.filled_by(
    places_round,
    k => frond_depth(direction(F32(k) / places_round * tau) * steps, time),
  )
}

// How many separate stretches of the circle have any shadow.
fn stretches(depths: [F32]) -> Int {
  List
    .filled_by(depths.size, k => depths[k] > 0 and depths[(k + 1) % depths.size] == 0)
    .count(is_end => is_end)
}

test "however the frond sways, its shadow is solid to 24 steps, and its points end at 32" (
  tick: u16,
  part: u8,
) {
  (time, share) = (F32(tick) / 30, F32(part) / 255)
  for steps in [24, 24 * share] { expect depths_round(steps, time).all(depth => depth > 0.9) }

  // Only the stem goes farther, and it's no more than five steps wide.
  for steps in [33, 33 + 50 * share] {
    beyond = depths_round(steps, time)
    expect stretches(beyond) == 1
    expect F32(beyond.count(depth => depth > 0)) / places_round * tau * steps < 5.5
  }

  expect stretches(depths_round(31, time)) >= 15
}
