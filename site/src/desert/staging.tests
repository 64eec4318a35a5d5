// Helpers for tests that set up a whole desert.
import shading { Vec2, vec2 }
import ./day
import ./world { World }

// The `id` of the ant that the page opens on.
pub const forager_44 = 43

// Put down here as the page opens, Forager 44 is 169 steps out, and faints at 11:56:15.
pub const hopeless_spot = vec2(-70, 120)

// A test may begin under a mild sun or a fierce one, or so late that the night comes into it.
pub table Hour       | tick: Int {
  early              | 0
  twelve             | day.noon_ticks / 2
  minute_before_dusk | day.noon_ticks - 1800
  just_before_dusk   | day.noon_ticks - 700
}

pub fn run_to(edit world: World, clock: Str) {
  while world.day.clock() != clock { world.tick() }
}

// The desert that the page opens on, on the tick on which Forager 44 turns back.
pub fn at_her_turn() -> World {
  var world = World.opening()
  while world.foragers[forager_44].ant.errand == :foraging { world.tick() }
  world
}

pub fn put_down(edit world: World, id: Int, to: Vec2) {
  world.pick_up(world.foragers[id].place(), 0.01)
  expect world.in_hand == id
  world.carry_to(to)
  world.set_down()
}

pub fn south_of(world: World, id: Int, steps: F32) -> Vec2 {
  world.foragers[id].place() + vec2(0, steps)
}
