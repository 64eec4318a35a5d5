// The page's state: the world, and how it's being watched.
import shading { Vec2 }
import ../desert/day
import ../desert/outlook { Outlook }
import ../desert/shade { Shade }
import ../desert/world { Identity, World, forager_count }
import ../picture/camera { Camera }

const hurried_speed = 4

pub var world = World.opening()
pub var camera = Camera {}
pub var is_paused = false
pub var is_hurried = false

// The page opens on the last ant to have set out, who'll soon have to turn back.
pub var followed: Identity? = @world.identify(forager_count - 1)
live is_followed_lost = @followed is some(who) and @world.has_lost(who)

// The followed ant's place in the colony, for as long as it's hers.
pub live living: Int? = if @is_followed_lost { none } else { @followed?.id }

// Her outlook. Whatever moves her, changes the shade or follows another has to `look_ahead` afresh.
pub var ahead: Outlook? = none

// The viewer has asked to go on from a lost ant, but no other is out yet.
var is_waiting_for_next = false

// The part of a tick that has passed since the last whole one.
pub var between: F32 = 0

pub fn pass_time(seconds: F32) {
  if @is_paused { return }

  speed: F32 = if @is_hurried { hurried_speed } else { 1 }
  @between += seconds * speed * F32(day.ticks_per_second)
  var ticks = 0
  while @between >= 1 {
    @world.tick()
    @between -= 1
    ticks += 1
  }

  if ticks > 0 { renew_outlook(ticks) }
  if @is_waiting_for_next { follow_next() }
}

fn renew_outlook(ticks: Int) {
  if @living is some(id) { outlook.renew(edit @ahead, @world, id, ticks) } else { @ahead = none }
}

fn look_ahead() {
  @ahead = if @living is some(id) { outlook.of(@world, id) } else { none }
}

pub fn resize(window: Vec2) { @camera.window = window }

// An ant that the keys are holding moves with the view, so she would lead it on without end.
pub fn drag_view(from: Vec2, to: Vec2, growth: F32) {
  var ants = List<Vec2>()
  for id, worker in @world.foragers {
    if worker.is_out() and @world.in_hand != id { ants.push(worker.place()) }
  }

  @camera.drag(from, to, growth, ants)
}

pub fn toggle_pause() { @is_paused = not @is_paused }

pub fn toggle_hurry() { @is_hurried = not @is_hurried }

pub fn plant_or_pull(place: Vec2) {
  @world.shade.plant_or_pull(place)
  look_ahead()
}

pub fn cast_shade(place: Vec2) {
  @world.shade.frond = place
  look_ahead()
}

pub fn clear_shade() {
  @world.shade = Shade()
  look_ahead()
}

// Takes hold of an ant. Returns false if there's no ant in reach.
pub fn pick_up(place: Vec2, reach: F32) -> Bool {
  @world.pick_up(place, reach)
  @world.in_hand is not none
}

pub fn carry_to(place: Vec2) {
  @world.carry_to(place)
  look_ahead()
}

pub fn set_down() { @world.set_down() }

pub fn put_back(id: Int) {
  @world.put_back(id)
  look_ahead()
}

fn follow(chosen: Int?) {
  @followed = chosen.map(id => @world.identify(id))
  @is_waiting_for_next = false
  look_ahead()
}

// Each move of a drag calls this, and needn't look ahead twice.
pub fn follow_held() {
  if @living != @world.in_hand { follow(@world.in_hand) }
}

pub fn follow_next() {
  next = @world.next_one_out(@followed?.id else -1)
  if next is none and @is_followed_lost { @is_waiting_for_next = true } else { follow(next) }
}

pub fn follow_most_urgent() {
  id = outlook.most_urgent(@world) else return
  follow(id)
  @camera.pan_to(@world.foragers[id].place())
}

pub fn follow_none() { follow(none) }
