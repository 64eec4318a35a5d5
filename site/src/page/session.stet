// How the world is being watched: how fast its time passes, through what camera, and who's chosen
// to be followed.
import shading { Vec2 }
import ../desert/day
import ../desert/outlook
import ../picture/camera { Camera }
import ./watched

const hurried_speed = 4

pub var camera = Camera {}
pub var is_paused = false
pub var is_hurried = false

// The viewer has asked to go on from a lost ant, but no other is out yet.
var is_waiting_for_next = false

// The part of a tick that has passed since the last whole one.
pub var between: F32 = 0

pub fn pass_time(seconds: F32) {
  if @is_paused { return }

  speed: F32 = if @is_hurried { hurried_speed } else { 1 }
  @between += seconds * speed * F32(day.ticks_per_second)
  var ticks = 0
  while @between >= 1 {
    @between -= 1
    ticks += 1
  }

  watched.run(ticks)
  if @is_waiting_for_next { follow_next() }
}

pub fn resize(window: Vec2) { @camera.window = window }

// An ant that the keys are holding moves with the view, so she would lead it on without end.
pub fn drag_view(from: Vec2, to: Vec2, growth: F32) {
  var ants = List<Vec2>()
  for id, worker in watched.world.foragers {
    if worker.is_out() and watched.world.in_hand != id { ants.push(worker.place()) }
  }

  @camera.drag(from, to, growth, ants)
}

pub fn toggle_pause() { @is_paused = not @is_paused }

pub fn toggle_hurry() { @is_hurried = not @is_hurried }

fn follow(id: Int?) {
  watched.follow(id)
  @is_waiting_for_next = false
}

// Each move of a drag calls this, and needn't look ahead twice.
pub fn follow_held() {
  if watched.followed_id != watched.world.in_hand { follow(watched.world.in_hand) }
}

pub fn follow_next() {
  next = watched.world.next_one_out(watched.followed?.id else -1)
  if next is none and watched.is_followed_lost { @is_waiting_for_next = true } else { follow(next) }
}

pub fn follow_most_urgent() {
  id = outlook.most_urgent(watched.world) else return
  follow(id)
  @camera.pan_to(watched.world.foragers[id].place())
}

pub fn follow_none() { follow(none) }
