// The whole desert. It lives on the CPU, and the same seed always gives the same day.
import random { Rng }
import shading { Vec2 }
import ./day { Day, ticks_per_second }
import ./food { Food }
import ./forager { Forager }
import ./ground
import ./laws
import ./shade { Shade }
import ./tracks { Tracks }
import ./whirlwind { Whirlwind }

pub const forager_count = 44

// `gathered` counts the morsels that have reached the nest today, and `lost` the ants that the
// heat has killed. `best` is the most that was gathered on any earlier day.
pub data Tally { gathered: Int = 0, lost: Int = 0, best: Int = 0 }

// One ant for life. `id` is her place in the colony, which another takes if she's lost.
pub data Identity { id: Int, number: Int }

// `last_number` is that of the latest ant to have joined the colony.
pub type World {
  pub readonly day: Day = Day {},
  pub readonly foragers: List<Forager>,
  pub readonly tracks: Tracks = Tracks(),
  pub readonly food: Food,
  pub shade: Shade = Shade(),
  pub readonly wind: Whirlwind? = none,
  pub readonly in_hand: Int? = none,
  pub readonly tally: Tally = Tally {},
  last_number: Int = forager_count,
  rng: Rng,
}
  // No two ants have the same number, and none has one that's still to be given out.
  claim every id, worker in @foragers {
    worker.number <= @last_number
      and every other in 0..id { @foragers[other].number != worker.number }
  }
  // No ant is left in the air, and the hand and the whirlwind never have the same one.
  claim every id, worker in @foragers {
    if worker.activity == :carried { @in_hand == id or @wind?.rider == id }
  }
  claim if @wind?.rider is some(id) {
    0 <= id < @foragers.size and @foragers[id].activity == :carried and @in_hand != id
  }
  claim if @in_hand is some(id) { 0 <= id < @foragers.size and @foragers[id].is_out() }
  // An outing that's over has been counted, and a new one begun.
  claim every worker in @foragers { worker.ant.errand != :home and not worker.is_lost() }
  claim every worker in @foragers { worker.is_out() or laws.is_fresh(worker) }
  // Nothing that the viewer does changes what an ant knows, or touches one that isn't in hand.
  // Putting one back has claims of its own.
  claim every pub method except [tick, run_for, put_back] {
    @foragers.size == old @foragers.size and every id, before in old @foragers {
      laws.knows_the_same(before, @foragers[id])
        and (old @in_hand == id or identical(@foragers[id], before))
    }
  }

pub fn World.new(seed: Int) -> World {
  var rng = random.new(seed)
  foragers = List.filled_by(
    forager_count,
    id => Forager(ground.any_angle(edit rng), id * 17, number: id + 1),
  )
  food = Food.scattered(edit rng)
  World { foragers, food, rng }
}

// The page opens a little way into the noon, so that there's already something to see.
pub fn World.opening() -> World {
  var world = World(6)
  world.run_for(32)
  world
}

pub fn World.run_for(edit self, seconds: Int) {
  for _ in 0..seconds * ticks_per_second { @tick() }
}

pub fn World.tick(edit self) {
  // An ant that the viewer holds stays as she is, and no whirlwind takes her.
  claim @in_hand == old @in_hand and @foragers.size == old @foragers.size
  claim if @in_hand is some(id) and old @foragers.get(id) is some(held) {
    identical(@foragers[id].ant, held.ant)
      and @foragers[id].activity == held.activity
      and @wind?.rider != id
  }

  // Every other ant keeps the laws, and only counts as carried once a whirlwind has taken her.
  claim every id, before in old @foragers {
    after = @foragers[id]
    if @in_hand == id or old @wind?.rider == id {
      laws.knows_the_same(before, after)
    } else {
      laws.lives_a_tick(before, after, @day, @shade)
        and (if after.is_out() {
          after.ant.was_carried == (before.ant.was_carried or @wind?.rider == id)
        })
    }
  }

  // No whirlwind takes an ant that's carried already, and so spoils her outlook.
  claim if @wind?.rider is some(id) and old @wind?.rider != id {
    not (old @foragers)[id].ant.was_carried
  }

  // And one that's on the sand does in this tick what her outlook foresaw for it.
  claim every id, before in old @foragers {
    if before.ant.was_carried and @in_hand != id {
      laws.goes_as_foreseen(before, @foragers[id], @day, @shade)
    }
  }

  // Newcomers take the next unused numbers, and skip none.
  claim laws.are_numbered_on(old @foragers, @foragers, old @last_number, @last_number)

  // The clock and the shade that those laws go by are the next tick's and the viewer's. A day is
  // 600 seconds of noon and 32 of night, at 30 ticks a second.
  claim @day.tick == (if old @day.tick + 1 == 632 * 30 { 0 } else { old @day.tick + 1 })
  claim identical(@shade.frond, old @shade.frond) and @shade.stalks.size == old @shade.stalks.size
  claim every k, stalk in old @shade.stalks { identical(@shade.stalks[k].at, stalk.at) }

  @day.advance()
  if @day.tick == 0 { @tally = Tally { best: max(@tally.best, @tally.gathered) } }
  @food.tick(@day, edit @rng)
  @shade.tick()
  @tracks.fade()
  @move_foragers()
  @blow()
}

fn World.blow(edit self) {
  if whirlwind.is_due(@day) and @wind is none { @wind = Whirlwind(edit @rng) }
  if edit @wind is some(devil) { devil.tick(edit @foragers, @in_hand) }
  if @wind?.is_spent() == true { @wind = none }
}

fn World.move_foragers(edit self) {
  claim @foragers.size == old @foragers.size
  claim every id, before in old @foragers {
    laws.has_moved(before, @foragers[id], @in_hand == id, @day, @shade)
  }

  claim laws.are_numbered_on(old @foragers, @foragers, old @last_number, @last_number)
  claim every id, before in old @foragers {
    @in_hand == id or laws.goes_as_foreseen(before, @foragers[id], @day, @shade)
  }

  for id, edit worker in @foragers {
    invariant every done in 0..id {
      @in_hand == done
        or laws.goes_as_foreseen((old @foragers)[done], @foragers[done], @day, @shade)
    }

    invariant laws.are_numbered_on(old @foragers, @foragers, old @last_number, @last_number)
    invariant every done in 0..id {
      laws.has_moved((old @foragers)[done], @foragers[done], @in_hand == done, @day, @shade)
    }

    if @in_hand == id {
      worker.stand_still()
      continue
    }

    spec before = worker
    worker.tick(@day, @shade, edit @food, edit @rng)
    prove laws.hunts_in_this_tick(before, @day)
      or identical(worker, before.after_tick_alone(@day, @shade))
    @tracks.record(u8(id), worker)
    if worker.ant.errand == :home {
      if worker.has_morsel { @tally.gathered += 1 }
      worker = worker.next_outing(edit @rng)
    } else if worker.is_lost() {
      @tally.lost += 1
      @last_number += 1
      worker = forager.replacement(@last_number, edit @rng)
    }

    prove worker.ant.errand != :home
    prove laws.goes_as_foreseen(before, worker, @day, @shade)
  }
}

pub fn World.identify(self, id: Int) -> Identity { Identity { id, number: @foragers[id].number } }

pub fn World.has_lost(self, who: Identity) -> Bool { @identify(who.id) != who }

// The first forager after this one who's out of the nest, going round to the start if need be.
pub fn World.next_one_out(self, after: Int) -> Int? {
  for ahead in 1..=forager_count {
    id = (after + ahead) % forager_count
    if @foragers[id].is_out() { return id }
  }

  none
}

// ## The viewer's hand

// Takes hold of the nearest ant that's on the sand, if there's one within `reach` steps. She's only
// kept still, and doesn't leave the sand until she's carried.
pub fn World.pick_up(edit self, place: Vec2, reach: F32) {
  // A press changes nothing about any ant, and never takes one out of the air.
  claim if old @in_hand is none { identical(@foragers, old @foragers) }
  claim if @in_hand is some(id) { @foragers[id].activity != :carried }

  @set_down()
  var nearest = reach
  for id, worker in @foragers {
    distance = (worker.place() - place).length()
    if distance < nearest and worker.activity is not :indoors | :carried {
      (nearest, @in_hand) = (distance, id)
    }
  }
}

pub fn World.carry_to(edit self, place: Vec2) {
  // Carrying one ant changes no ant's estimate.
  claim @foragers.size == old @foragers.size
  claim every id, worker in old @foragers {
    identical(@foragers[id].ant.reckoning, worker.ant.reckoning)
  }

  // The one in hand is then in the air, over that place.
  claim if old @in_hand is some(id) {
    @foragers[id].activity == :carried and @foragers[id].ant.at == ground.in_grains(place)
  }

  if @in_hand is some(id) { @foragers[id].carry_to(place) }
}

pub fn World.set_down(edit self) {
  // Letting go changes nothing about an ant that's on the sand.
  claim @foragers.size == old @foragers.size
  claim every id, worker in old @foragers {
    if worker.activity != :carried { identical(@foragers[id], worker) }
  }

  // An ant that's let go lands where she is.
  claim @in_hand is none
  claim every id, worker in old @foragers { identical(@foragers[id].ant, worker.ant) }

  if @in_hand.take() is some(id) { @foragers[id].set_down() }
}

// ## Putting her back

// She has been carried on this outing, and neither the hand nor a whirlwind has her now.
pub fn World.has_landed(self, id: Int) -> Bool {
  @foragers[id].ant.was_carried and @in_hand != id and @wind?.rider != id
}

pub fn World.can_put_back(self, id: Int) -> Bool {
  // Only an ant that a run home under the fiercest sun would bring to 53.6 °C is refused. That
  // sun adds 160 to her heat at each step, and 176,000 is 53.6 °C.
  spec her = @foragers[id].ant
  spec is_free = @in_hand != id and @wind?.rider != id
  spec is_too_hot = her.heat + max(her.reckoning.sum.steps(), 1) * 160 >= 176_000
  claim result == (her.was_carried and is_free and not is_too_hot)

  // So only an ant that's searching or has fainted is ever too hot.
  claim if her.was_carried and is_free and her.errand is :foraging | :homing { result }

  @has_landed(id) and @foragers[id].ant.can_be_put_back()
}

pub fn World.put_back(edit self, id: Int) {
  claim if (old self).can_put_back(id) {
    laws.is_put_back((old @foragers)[id], @foragers[id])
  } else {
    identical(self, old self)
  }

  // An ant that has been put back is right about where home is, and isn't searching or in a faint.
  claim if (old self).can_put_back(id) {
    her = @foragers[id].ant
    her.at == her.reckoning.sum and her.errand is :foraging | :homing
  }

  // No other ant is touched, nor the clock, the tally, the shade, the tracks or anything else.
  claim identical(self, World { ..old self, foragers: @foragers })
  claim @foragers.size == old @foragers.size
  claim every other, before in old @foragers { other == id or identical(@foragers[other], before) }

  if @can_put_back(id) { @foragers[id].put_back() }
}
