// The page's state: the world, and how it's being watched.
import shading { Vec2 }
import ../desert/day
import ../desert/shade { Shade }
import ../desert/world { World, forager_count }
import ../picture/camera { Camera }

const hurried_speed = 4

pub var world = World.opening()
pub var camera = Camera {}
pub var is_paused = false
pub var is_hurried = false

// The page opens on the last ant to have set out, who'll soon have to turn back.
pub var followed: Int? = forager_count - 1

// The part of a tick that has passed since the last whole one.
pub var between: F32 = 0

pub fn pass_time(seconds: F32) {
  if @is_paused { return }

  speed: F32 = if @is_hurried { hurried_speed } else { 1 }
  @between += seconds * speed * F32(day.ticks_per_second)
  while @between >= 1 {
    @world.tick()
    @between -= 1
  }
}

pub fn resize(window: Vec2) { @camera.window = window }

pub fn drag_view(from: Vec2, to: Vec2, growth: F32) { @camera.drag(from, to, growth) }

pub fn toggle_pause() { @is_paused = not @is_paused }

pub fn toggle_hurry() { @is_hurried = not @is_hurried }

pub fn plant_or_pull(place: Vec2) { @world.shade.plant_or_pull(place) }

pub fn cast_shade(place: Vec2) { @world.shade.frond = place }

pub fn clear_shade() { @world.shade = Shade() }

// Takes hold of an ant. Returns false if there's no ant in reach.
pub fn pick_up(place: Vec2, reach: F32) -> Bool {
  @world.pick_up(place, reach)
  @world.in_hand is not none
}

pub fn carry_to(place: Vec2) { @world.carry_to(place) }

pub fn set_down() { @world.set_down() }

pub fn follow_held() { @followed = @world.in_hand }

pub fn follow_next() { @followed = @world.next_one_out(@followed else -1) }

pub fn follow_none() { @followed = none }
