// A dust devil, which now and then picks an ant up and drops it somewhere else.
import random { Rng }
import shading { Vec2, direction, sin, smoothstep }
import ./day { Day, ticks_per_second }
import ./forager { Forager }
import ./ground
import ./laws

const ticks_between = 55 * ticks_per_second
const life_ticks = 20 * ticks_per_second
const ride_ticks = 50
const ticks_between_rides = 70
const reach_steps = 20

// `rider` is the forager that it's carrying. `next_change` is the age at which it drops her, or at
// which it can take another.
pub type Whirlwind {
  pub readonly at: Vec2,
  pub readonly came_from: Vec2,
  pub readonly rider: Int? = none,
  heading: F32,
  age: Int = 0,
  next_change: Int = 0,
}

pub fn is_due(today: Day) -> Bool {
  today.tick % ticks_between == 4 * ticks_per_second and today.tick + life_ticks < day.noon_ticks
}

// It rises out on the dunes, and heads across the busiest part of the range.
pub fn Whirlwind.new(edit rng: Rng) -> Whirlwind {
  at = direction(ground.any_angle(edit rng)) * ground.range * 0.8
  heading = ground.angle_of(-at) + ground.any_between(edit rng, -0.4, 0.4)
  Whirlwind { at, came_from: at, heading }
}

pub fn Whirlwind.is_spent(self) -> Bool { @age >= life_ticks and @rider is none }

// This grows from 0 to 1, and dies away again.
pub fn Whirlwind.strength(self) -> F32 { smoothstep(0, 75, F32(min(@age, life_ticks - @age))) }

pub fn Whirlwind.tick(edit self, edit foragers: [Forager], in_hand: Int?) {
  // A ride changes nothing that the rider knows, and the whirlwind touches nobody else.
  claim every id, before in old foragers {
    after = foragers[id]
    if old @rider == id {
      laws.knows_the_same(before, after)
        and after.ant.was_carried
        and (if @rider == id { after.activity == :carried } else { laws.is_on_sand(after) })
    } else if @rider == id {
      in_hand != id
        and not before.ant.was_carried
        and before.activity is :wandering | :returning
        and laws.is_lifted(before, after)
    } else {
      identical(after, before)
    }
  }

  claim if @rider is some(id) { 0 <= id < foragers.size }

  @age += 1
  @came_from = @at
  @at += direction(@heading + sin(F32(@age) * 0.02) * 0.7) * 0.9
  if @rider is some(id) {
    @whirl(edit foragers[id])
  } else if @strength() == 1 and @age >= @next_change {
    @snatch(edit foragers, in_hand)
  }
}

fn Whirlwind.whirl(edit self, edit rider: Forager) {
  rider.carry_to(@at + (rider.place() - @came_from).rotate(direction(0.2)) * 0.99)
  if @age < @next_change { return }

  rider.set_down()
  @rider = none
  @next_change = @age + ticks_between_rides
}

// It spares an ant that has been carried already, and the one in the viewer's hand.
fn Whirlwind.snatch(edit self, edit foragers: [Forager], in_hand: Int?) {
  for id, edit worker in foragers {
    if in_hand == id or not @can_take(worker) { continue }
    worker.lift()
    @rider = id
    @next_change = @age + ride_ticks
    return
  }
}

fn Whirlwind.can_take(self, worker: Forager) -> Bool {
  is_exposed = worker.activity is :wandering | :returning
  is_exposed and not worker.ant.was_carried and (worker.place() - @at).length() < reach_steps
}
