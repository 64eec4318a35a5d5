import random
import ./day { Day }
import ./food { Food }
import ./shade { Shade }

fn one_outing() -> Tracks {
  var tracks = Tracks(), worker = Forager(1), food = Food([]), rng = random.new(5)
  while worker.ant.errand != :home {
    worker.tick(Day {}, Shade(), edit food, edit rng)
    tracks.record(0, worker)
  }

  tracks
}

fn length_of(marks: [Mark]) -> F32 { marks.sum(mark => (mark.to - mark.from).length()) }

test "an outing leaves an unbroken track, which winds out and runs straight back" {
  marks = one_outing().marks
  for k in 1..marks.size { expect marks[k].from == marks[k - 1].to }

  back = marks.filter(mark => mark.activity == :returning)
  beeline = (back[0].from - back[back.size - 1].to).length()
  expect length_of(back) < beeline * 1.001
  expect length_of(marks) - length_of(back) > beeline * 1.2
}

test "tracks fade away" {
  var tracks = one_outing()
  for _ in 0..10 * ticks_per_second { tracks.fade() }
  expect tracks.marks.size == one_outing().marks.size
  for _ in 0..12 * ticks_per_second { tracks.fade() }
  expect tracks.marks.is_empty()
}
