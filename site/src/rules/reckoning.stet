// An ant's running sum of its steps, which is all that it knows of the way home.
import ./grid { Offset, Step }

// `walked` is every step since the ant left the nest. It exists only for the proof: the ant
// remembers nothing but the sum.
pub type Reckoning {
  pub readonly sum: Offset = grid.zero,
  pub readonly walked: ProofOnly<List<Offset>> = proof_only([]),
}
  claim @sum.x == @walked.sum(step => step.x) and @sum.y == @walked.sum(step => step.y)

pub fn Reckoning.new() -> Reckoning {
  claim result.walked.is_empty()

  Reckoning {}
}

pub fn Reckoning.count(edit self, step: Step) {
  claim @walked == old @walked + [step]

  @sum = @sum.plus(step)
  @walked = proof_only(@walked + [step])
}

test "steps that cancel leave nothing behind" {
  var reckoning = Reckoning()
  reckoning.count(Offset { x: 60, y: -80 })
  reckoning.count(Offset { x: 7, y: 3 })
  reckoning.count(Offset { x: -60, y: 80 })
  expect reckoning.sum == Offset { x: 7, y: 3 }
}
