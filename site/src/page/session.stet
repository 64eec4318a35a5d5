// The page's state: the world, and how it's being watched.
import shading { Vec2 }
import ../desert/day
import ../desert/world { World }
import ../picture/camera { Camera }

pub var world = World.opening()
pub var camera = Camera {}

// The part of a tick that has passed since the last whole one.
pub var between: F32 = 0

pub fn pass_time(seconds: F32) {
  @between += seconds * F32(day.ticks_per_second)
  while @between >= 1 {
    @world.tick()
    @between -= 1
  }
}

pub fn resize(window: Vec2) { @camera.window = window }
