import shading { vec2 }
import ../rules/heat
import ./food { Carcass }

test "left alone, foragers go far out and come home, and hardly pass their heat limit" {
  var world = World(3), farthest: F32 = 0, homecomings = 0
  for _ in 0..60 * ticks_per_second {
    was_out = world.foragers[0].is_out()
    world.tick()
    if was_out and not world.foragers[0].is_out() { homecomings += 1 }
    for worker in world.foragers.filter(other => not other.ant.was_carried) {
      farthest = max(farthest, ground.remoteness(worker.sum()))

      // The sun may grow a little hotter during the run home.
      expect worker.ant.heat < heat.limit + 2000
    }
  }

  expect 0.9 < farthest < 1.2
  expect homecomings >= 2
}

test "everyone is indoors by the end of the night" {
  var world = World(3)
  world.day.tick = day.noon_ticks - 20 * ticks_per_second
  world.run_for(50)
  expect world.foragers.all(worker => not worker.is_out())
  world.run_for(10)
  expect world.foragers.any(worker => worker.is_out())
}

test "every morsel that's bitten off is in an ant's jaws or in the nest" {
  var world = World(3)
  world.food = Food([Carcass { insect: :locust, at: vec2(50, 0), morsels: 30 }])
  while world.gathered < 10 {
    world.tick()
    world.food = Food(world.food.carcasses[..1])
    in_jaws = world.foragers.count(worker => worker.has_morsel)
    expect world.food.carcasses[0].morsels + in_jaws + world.gathered == 30
  }
}

test "a whirlwind carries an ant some way, and sets it down with the same sum" {
  var world = World(3)
  while world.wind?.rider is none { world.tick() }
  id = world.wind?.rider else panic("the loop waited for a rider")
  before = world.foragers[id]

  while world.foragers[id].activity == :carried { world.tick() }
  expect world.foragers[id].ant.reckoning.sum == before.ant.reckoning.sum
  expect 10 < (world.foragers[id].place() - before.place()).length() < 80
}
