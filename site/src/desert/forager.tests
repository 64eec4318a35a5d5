import shading { vec2 }
import ./food { Carcass, falling_ticks }

// One forager, alone under the fiercest sun.
data Trial { worker: Forager = Forager(0), food: Food = Food([]), rng: Rng = random.new(2) }

fn Trial.run_until(edit self, is_done: fn(Forager) -> Bool) {
  for _ in 0..3000 {
    @worker.tick(Day { tick: day.noon_ticks / 2 }, edit @food, edit @rng)
    if is_done(@worker) { return }
  }

  panic("it never happened")
}

fn Trial.finish_outing(edit self) { @run_until(worker => worker.ant.errand is :home | :fainted) }

fn locust_at(at: Vec2) -> Food {
  Food([Carcass { insect: :locust, at, morsels: 30, age: falling_ticks }])
}

test "a forager goes back to a meal that she has found" {
  var trial = Trial { food: locust_at(vec2(110, -60)) }
  trial.worker.wander.goal = vec2(100, -50)
  for _ in 0..5 {
    trial.finish_outing()
    expect trial.worker.has_morsel
    trial.worker = trial.worker.next_outing(edit trial.rng)
  }

  expect trial.food.carcasses[0].morsels == 25
}
