// Insects that the heat has killed, which are what silver ants come out for.
import random { Rng }
import shading { Vec2, direction }
import ./day { Day, ticks_per_second }
import ./ground

const most_carcasses = 10
const ticks_between_falls = 11 * ticks_per_second
pub const falling_ticks = ticks_per_second
pub const burying_ticks = 4 * ticks_per_second
const lasting_ticks = 150 * ticks_per_second

// An ant smells a carcass from this many steps away, and can bite it from this many.
const scent_steps = 24
const bite_steps = 8

// The best meals fall farthest out, where an ant needs shade on the way at the height of noon.
pub table Insect | morsels: Int | remoteness: F32 {
  beetle         | 8            | 0.45
  moth           | 14           | 0.6
  locust         | 30           | 0.8
}

pub data Carcass {
  insect: Insect,
  at: Vec2,
  angle: F32 = 0,
  morsels: Int,
  age: Int = 0,
  ticks_left: Int = lasting_ticks,
}

pub type Food { pub readonly carcasses: List<Carcass> }

pub fn Food.new(take carcasses: List<Carcass>) -> Food { Food { carcasses } }

pub fn Food.scattered(edit rng: Rng) -> Food {
  Food(List.filled_by(4, turn => any_carcass(turn, edit rng)))
}

// The kinds of insect take turns, so that there's always some variety.
fn any_carcass(turn: Int, edit rng: Rng) -> Carcass {
  insect = Insect.all[turn % Insect.all.size]
  remoteness = insect.remoteness + ground.any_between(edit rng, 0, 0.18)
  at = direction(ground.any_angle(edit rng)) * ground.range * remoteness
  Carcass { insect, at, angle: ground.any_angle(edit rng), morsels: insect.morsels }
}

pub fn Food.tick(edit self, today: Day, edit rng: Rng) {
  for edit carcass in @carcasses {
    carcass.age += 1
    carcass.ticks_left -= 1
  }

  @carcasses.retain(carcass => carcass.ticks_left > 0)
  is_due = today.is_noon() and today.tick % ticks_between_falls == 0
  if is_due and @carcasses.size < most_carcasses {
    @carcasses.push(any_carcass(today.tick / ticks_between_falls, edit rng))
  }
}

fn Carcass.has_meat_within(self, steps: F32, place: Vec2) -> Bool {
  @morsels > 0 and @age >= falling_ticks and (@at - place).length() < steps
}

pub fn Food.smelled_from(self, place: Vec2) -> Vec2? {
  @carcasses.first_where(carcass => carcass.has_meat_within(scent_steps, place))?.at
}

// Takes one morsel, and returns false if there's none in reach. The sand soon buries an empty husk.
pub fn Food.bite(edit self, place: Vec2) -> Bool {
  claim if result {
    any meal in old @carcasses { meal.morsels > 0 and (meal.at - place).length() < 8 }
  }

  index = @carcasses.find_where(near => near.has_meat_within(bite_steps, place)) else return false
  edit carcass = @carcasses[index]
  carcass.morsels -= 1
  if carcass.morsels == 0 { carcass.ticks_left = min(carcass.ticks_left, burying_ticks) }
  true
}
