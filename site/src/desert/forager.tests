import shading { vec2 }
import ./food { Carcass, falling_ticks }

// One forager, alone under the fiercest sun.
data Trial {
  worker: Forager = Forager(0),
  shade: Shade = Shade(),
  food: Food = Food([]),
  rng: Rng = random.new(2),
}

fn Trial.run_until(edit self, is_done: fn(Forager) -> Bool) {
  for _ in 0..3000 {
    @worker.tick(Day { tick: day.noon_ticks / 2 }, @shade, edit @food, edit @rng)
    if is_done(@worker) { return }
  }

  panic("it never happened")
}

fn Trial.finish_outing(edit self) { @run_until(worker => worker.ant.errand is :home | :fainted) }

fn locust_at(at: Vec2) -> Food {
  Food([Carcass { insect: :locust, at, morsels: 30, age: falling_ticks }])
}

test "a forager goes back to a meal that she has found" {
  var trial = Trial { food: locust_at(vec2(110, -60)) }
  trial.worker.wander.goal = vec2(100, -50)
  for _ in 0..5 {
    trial.finish_outing()
    expect trial.worker.has_morsel
    trial.worker = trial.worker.next_outing(edit trial.rng)
  }

  expect trial.food.carcasses[0].morsels == 25
}

test "a hot ant detours to either kind of shade, and stays until she's cool" {
  var trial = Trial {}
  trial.run_until(worker => worker.ant.errand == :homing)
  aside = trial.worker.place() + trial.worker.place().normalize_or_zero().perpendicular() * 60
  if each(true, false) { trial.shade.plant_or_pull(aside) } else { trial.shade.frond = aside }

  trial.run_until(worker => worker.activity != :detouring)
  expect trial.worker.activity == :cooling
  expect trial.shade.cover_at(trial.worker.place()) != :open_sand
  trial.run_until(worker => worker.activity != :cooling)
  expect trial.worker.ant.heat == 0 and trial.worker.activity == :wandering
}

test "an ant runs on past shade if home is nearer" {
  var trial = Trial {}
  trial.run_until(worker => worker.ant.errand == :homing and worker.sum().length() < 30)
  trial.shade.plant_or_pull(trial.worker.place() * 2.5)
  trial.run_until(worker => worker.activity != :returning or worker.ant.errand == :home)
  expect trial.worker.ant.errand == :home
}

test "a meal that's too far to reach comes within reach of a stalk" {
  has_stalk = each(true, false)
  var trial = Trial { food: locust_at(vec2(280, 0)) }
  trial.worker.wander.goal = vec2(280, 0)
  if has_stalk { trial.shade.plant_or_pull(vec2(200, 20)) }
  trial.finish_outing()
  expect trial.worker.ant.errand == :home and trial.worker.has_morsel == has_stalk
}
