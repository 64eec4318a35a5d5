import ../rules/heat

test "left alone, foragers go far out and come home, and hardly pass their heat limit" {
  var world = World(3), farthest: F32 = 0, homecomings = 0
  for _ in 0..60 * ticks_per_second {
    was_out = world.foragers[0].is_out()
    world.tick()
    if was_out and not world.foragers[0].is_out() { homecomings += 1 }
    for worker in world.foragers {
      farthest = max(farthest, ground.remoteness(worker.sum()))

      // The sun may grow a little hotter during the run home.
      expect worker.ant.heat < heat.limit + 2000
    }
  }

  expect 0.9 < farthest < 1.2
  expect homecomings >= 2
}

test "everyone is indoors by the end of the night" {
  var world = World(3)
  world.day.tick = day.noon_ticks - 20 * ticks_per_second
  world.run_for(50)
  expect world.foragers.all(worker => not worker.is_out())
  world.run_for(10)
  expect world.foragers.any(worker => worker.is_out())
}
