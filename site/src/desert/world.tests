import math { tau }
import shading { Vec2, direction, vec2 }
import ../rules/heat
import ./food { Carcass }
import ./forager { Activity }
import ./plain_shade
import ./staging { Hour, at_her_turn, forager_44, hopeless_spot, put_down, run_to, south_of }

// For the tests of other files, which can't reach the clock.
pub fn set_clock(edit world: World, tick: Int) { world.day.tick = tick }

test "left alone, foragers go far out and come home, and hardly pass their heat limit" {
  var world = World(3), farthest: F32 = 0, homecomings = 0
  for _ in 0..60 * ticks_per_second {
    was_out = world.foragers[0].is_out()
    world.tick()
    if was_out and not world.foragers[0].is_out() { homecomings += 1 }
    for worker in world.foragers.filter(other => not other.ant.was_carried) {
      farthest = max(farthest, ground.remoteness(worker.sum()))

      // The sun may grow a little hotter during the run home.
      expect worker.ant.heat < heat.limit + 2000
    }
  }

  expect 0.9 < farthest < 1.2
  expect homecomings >= 2
}

// The sun grows fastest in the first minutes, and is fiercest in the middle ones.
test "in every minute of a noon, ants that are left alone peak within 0.1 °C of 43 °C" {
  set_time_limit(120s)
  var world = World(each(3, 6, 11)), ranges = List<Int>()
  for _ in 0..10 {
    var hottest = 0, farthest = 0
    for _ in 0..60 * ticks_per_second {
      world.tick()
      for worker in world.foragers {
        if worker.ant.was_carried { continue }
        hottest = max(hottest, worker.ant.heat)
        farthest = max(farthest, worker.ant.at.steps())
      }
    }

    expect 42.9 < heat.celsius(hottest) < 43.1
    ranges.push(farthest)
  }

  // Around twelve a step adds 0.016 °C, so 7 °C takes her about 220 steps out and back.
  expect ranges[4..6].all(steps => 200 < steps < 230)
  expect ranges[0] > 260 and ranges[9] > 260
}

test "everyone is indoors by the end of the night" {
  var world = World(3)
  world.day.tick = day.noon_ticks - 20 * ticks_per_second
  world.run_for(50)
  expect world.foragers.all(worker => not worker.is_out())
  world.run_for(10)
  expect world.foragers.any(worker => worker.is_out())
}

test "every morsel that's bitten off is in an ant's jaws or in the nest" {
  var world = World(3)
  world.food = Food([Carcass { insect: :locust, at: vec2(50, 0), morsels: 30 }])
  while world.tally.gathered < 10 {
    world.tick()
    world.food = Food(world.food.carcasses[..1])
    in_jaws = world.foragers.count(worker => worker.has_morsel)
    expect world.food.carcasses[0].morsels + in_jaws + world.tally.gathered == 30
  }
}

test "a whirlwind carries an ant some way, and sets it down with the same sum" {
  var world = World(3)
  while world.wind?.rider is none { world.tick() }
  id = world.wind?.rider else panic("the loop waited for a rider")
  before = world.foragers[id]

  while world.foragers[id].activity == :carried { world.tick() }
  expect world.foragers[id].ant.reckoning.sum == before.ant.reckoning.sum
  expect 10 < (world.foragers[id].place() - before.place()).length() < 80
}

test "the hand can't take an ant out of a whirlwind" {
  var world = World(3)
  while world.wind?.rider is none { world.tick() }
  while world.wind?.rider is some(id) {
    world.pick_up(world.foragers[id].place(), 1)
    expect world.in_hand != id
    world.tick()
  }
}

test "the hand holds the nearest ant, and none that's indoors or out of reach" {
  var world = World(3)
  world.pick_up(vec2(0, 0), 20)
  expect world.in_hand is none

  world.run_for(3)
  world.pick_up(vec2(250, 0), 20)
  expect world.in_hand is none
  world.pick_up(world.foragers[2].place() + vec2(1, 0), 200)
  expect world.in_hand == 2
}

test "an ant that's left far away is lost, and another takes her place" {
  var world = World(3)
  colony = List.filled_by(forager_count, id => world.identify(id))
  world.run_for(1)
  world.pick_up(world.foragers[0].place(), 1)
  world.carry_to(vec2(0, 600))
  world.set_down()
  while world.foragers[0].is_out() { world.tick() }
  expect world.tally.lost == 1
  expect colony.filter(who => world.has_lost(who)) == [colony[0]]

  world.run_for(11)
  expect world.foragers[0].activity == :wandering
  expect world.has_lost(colony[0]) and not world.has_lost(world.identify(0))
}

fn tap(edit world: World, id: Int) {
  world.pick_up(world.foragers[id].place(), 1)
  expect world.in_hand == id
  world.set_down()
}

// Leaves this ant far from the nest until she's lost, and gives her replacement's number.
fn lose(edit world: World, id: Int) -> Int {
  while world.foragers[id].paces < 20 { world.tick() }
  put_down(edit world, id, vec2(0, 600))
  while world.foragers[id].is_out() { world.tick() }
  world.foragers[id].number
}

test "replacements are numbered from 45, whoever is lost and on whichever day" {
  var world = World(3)
  expect world.foragers.map(worker => worker.number) == List.filled_by(44, id => id + 1)
  expect [lose(edit world, 0), lose(edit world, 0)] == [45, 46]

  world.day.tick = day.noon_ticks + day.night_ticks - 1
  expect lose(edit world, 7) == 47
}

test "a searching ant that's tapped at a stalk rests until she's cool, and then takes up her spiral" {
  var world = World(3)
  world.run_for(1)
  put_down(edit world, 0, vec2(0, 600))
  while world.foragers[0].activity != :searching { world.tick() }
  world.shade.plant_or_pull(vec2(0, 600))
  while world.foragers[0].activity != :cooling { world.tick() }
  while world.foragers[0].ant.heat > 90_000 { world.tick() }
  expect heat.celsius(world.foragers[0].ant.heat).to_fixed(1) == "45.0"

  tap(edit world, 0)
  while world.foragers[0].activity == :cooling { world.tick() }
  expect heat.celsius(world.foragers[0].ant.heat) == 36.0
  expect world.foragers[0].activity == :searching
}

test "a whirlwind can take an ant that has been tapped, but not while she's held" {
  var untouched = World(3)
  while untouched.wind?.rider is none { untouched.tick() }
  id = untouched.wind?.rider else panic("the loop waited for a rider")

  // She's pressed a tick before it would have taken her.
  var world = World(3)
  for _ in 1..untouched.day.tick { world.tick() }
  expect world.foragers[id].activity == :wandering
  world.pick_up(world.foragers[id].place(), 1)
  ticks_held = each(0, 3, 200)
  for _ in 0..ticks_held {
    world.tick()
    expect world.wind?.rider != id
  }

  // By the end of the longest hold, it has gone by.
  world.set_down()
  world.tick()
  expect (world.wind?.rider == id) == (ticks_held < 200)
}

test "a resting ant that's dragged to open sand counts as carried, and looks for food again" {
  var world = World(3)
  while world.foragers[0].ant.heat < 30_000 { world.tick() }
  world.shade.plant_or_pull(world.foragers[0].place())
  while world.foragers[0].ant.heat > 20_000 { world.tick() }
  before = world.foragers[0]
  expect before.activity == :cooling and not before.has_morsel

  put_down(edit world, 0, -before.place())
  after = world.foragers[0].ant
  expect (after.reckoning.sum, after.heat) == (before.ant.reckoning.sum, before.ant.heat)
  expect after.was_carried and not before.ant.was_carried
  expect world.foragers[0].activity == :wandering
  world.run_for(1)
  expect world.foragers[0].activity == :wandering
}

type Meddling = pick_up(u8) | carry(i8, i8) | set_down | plant(i8, i8) | shade(i8, i8) | clear

fn meddle(edit world: World, meddling: Meddling) {
  match meddling {
    :pick_up(id) => world.pick_up(world.foragers[id % 8].place(), 20)
    :carry(x, y) => world.carry_to(vec2(F32(x), F32(y)) * 8)
    :set_down => world.set_down()
    :plant(x, y) => world.shade.plant_or_pull(vec2(F32(x), F32(y)))
    :shade(x, y) => world.shade.frond = vec2(F32(x), F32(y))
    :clear => world.shade = Shade()
  }
}

test "whatever the viewer does, shade never warms an ant, and none is left in the air" (
  meddlings: [Meddling; 6],
) {
  set_time_limit(120s)
  var world = World(3), dragged: Int? = none
  for meddling in meddlings {
    meddle(edit world, meddling)
    if meddling is :carry(_, _) { dragged = world.in_hand }
    if meddling is :pick_up(_) | :set_down { dragged = none }
    for _ in 0..50 {
      before = copy world.foragers
      world.tick()
      for id, worker in world.foragers {
        is_shaded = plain_shade.cover(world.shade, before[id].ant.at) != :open_sand
        if is_shaded { expect worker.ant.heat <= before[id].ant.heat }
        expect (worker.activity == :carried) == (dragged == id or world.wind?.rider == id)
      }
    }
  }
}

// A desert in which ants are soon doing everything that an ant on the sand can do.
fn busy_desert(seed: Int) -> World {
  var world = World(seed)
  world.run_for(1)
  put_down(edit world, 0, vec2(0, 600))
  for k in 0..4 { world.shade.plant_or_pull(direction(F32(k) * 1.57) * 130) }
  world
}

data Scene { seed: u8, hour: Hour, meddlings: [Meddling; 6] }

// Shows `check` each ant that walks in each tick, as she was before it and as she is after.
fn watch_walkers(scene: Scene, check: fn(Forager, Forager, World)) {
  var world = busy_desert(scene.seed)
  world.day.tick = scene.hour.tick
  world.run_for(10)
  for meddling in scene.meddlings {
    meddle(edit world, meddling)
    for _ in 0..100 {
      before = copy world.foragers
      world.tick()
      for id, after in world.foragers {
        is_left_out = [before[id], after].any(worker => worker.activity is :indoors | :carried)
        if not is_left_out and world.in_hand != id { check(before[id], after, world) }
      }
    }
  }
}

test "whatever the viewer does, each ant takes just the heat of the spot that she's on" (
  scene: Scene,
) {
  set_time_limit(120s)
  watch_walkers(scene, (before, after, world) => {
    is_in_doorway = plain_shade.is_nearer_than(1001, vec2(0, 0), before.ant.at)
    is_sheltered = not world.day.is_noon() or (before.ant.errand == :fainted and is_in_doorway)

    // The desert rounds differently, so within a grain of a patch's edge either side is right.
    changes = [-1, 1].map(
      wider => match plain_shade.cover(world.shade, before.ant.at, wider: wider) {
        :stalk => -380
        :shadow => -260
        :open_sand => if is_sheltered { -260 } else { world.day.sun() }
      }
    )
    expect changes.any(change => after.ant.heat == (before.ant.heat + change).clamp(0, 176_000))
  })
}

// The claims say when an ant may detour. They don't say that she does, or where that takes her.
test "whatever the viewer does, a hot ant makes straight for shade that's in sight" (scene: Scene) {
  set_time_limit(120s)
  watch_walkers(scene, (before, after, world) => {
    edge = plain_shade.grains_to_edge(world.shade, before.ant.at) else return
    is_hunting = before.ant.errand == :foraging and after.ant.errand == :foraging
    if is_hunting and before.ant.heat > 30_000 and edge < 6999 {
      expect after.activity is :detouring | :cooling
    }

    if after.activity == :cooling { expect edge < 0 }

    // She aims a little to one side of the patch's middle, so she may not gain a full step.
    if after.activity == :detouring and edge >= 0 {
      expect plain_shade.grains_to_edge(world.shade, after.ant.at) is some(left)
        and left < edge - 70
    }
  })
}

test "whatever an ant is doing, and however long she's looked at, she goes on as she was" (
  seed: u8,
  ticks_held: u8,
) {
  set_time_limit(120s)
  var world = busy_desert(seed)
  for activity in [Activity.wandering, :returning, :searching, :detouring, :cooling, :fainted] {
    while world.foragers.all(worker => worker.activity != activity) { world.tick() }
    id = world.foragers.find_where(worker => worker.activity == activity)
      else panic("the loop waited for her")
    before = copy world.foragers[id]
    world.pick_up(before.place(), 1)
    expect world.in_hand == id
    for _ in 0..ticks_held {
      world.tick()
      expect world.foragers[id].came_from == before.place()
    }

    world.set_down()
    after = world.foragers[id]
    expect (after.activity, after.ant.errand, after.ant.was_carried)
      == (activity, before.ant.errand, before.ant.was_carried)
    expect (after.ant.at, after.ant.reckoning.sum, after.ant.heat)
      == (before.ant.at, before.ant.reckoning.sum, before.ant.heat)
  }
}

test "each noon has its own tally, and the best is remembered" {
  var world = World(3)
  for gathered in [30, 20] {
    world.day.tick = day.noon_ticks + day.night_ticks - 1
    (world.tally.gathered, world.tally.lost) = (gathered, 2)
    world.tick()
    expect world.tally == Tally { gathered: 0, lost: 0, best: 30 }
  }
}

// ## Whole noons

test "left alone, the first noon brings 522 morsels and loses no ant" {
  set_time_limit(120s)
  var world = World.opening()
  run_to(edit world, "Dawn")
  expect world.tally == Tally { gathered: 522 }
}

test "four stalks and a frond that stay put bring 765 morsels, and 754 on the next day" {
  set_time_limit(120s)
  var world = World.opening()
  for place in [vec2(150, 0), vec2(-150, 0), vec2(0, 90), vec2(0, -90)] {
    world.shade.plant_or_pull(place)
  }

  world.shade.frond = vec2(160, 10)
  run_to(edit world, "Dawn")
  expect world.tally == Tally { gathered: 765 }

  run_to(edit world, "11:55:00")
  run_to(edit world, "Dawn")
  expect world.tally == Tally { gathered: 754, best: 765 } and world.shade.stalks.size == 4
}

// ## Shade that runs away

// For one tick, the frond's edge is ten steps beyond her.
fn lure(edit world: World) {
  place = world.foragers[forager_44].place()
  world.shade.frond = place + place.normalize_or_zero() * 42
  world.tick()
}

fn body_of(worker: Forager) -> Text { heat.celsius(worker.ant.heat).to_fixed(1) }

test "an ant gives up once on a frond that's kept beyond her, and gets home at 45.5 °C" {
  var world = at_her_turn(), her = world.foragers[forager_44]
  expect (world.day.clock(), her.ant.at.steps(), body_of(her)) == ("11:55:38", 223, "40.5")

  var doings = List<Activity>(), farthest = 0
  while world.foragers[forager_44].is_out() {
    her = world.foragers[forager_44]
    farthest = max(farthest, her.ant.at.steps())
    lure(edit world)
    doing = world.foragers[forager_44].activity
    if doings.last() != doing { doings.push(doing) }
  }

  expect 325 <= farthest <= 335 and body_of(her) == "45.5"
  expect doings == [:detouring, :returning, :indoors]
}

test "an ant that has given up rests under a frond that's put right over her" {
  var world = at_her_turn()
  while world.foragers[forager_44].ant.at.steps() > 200 { lure(edit world) }
  expect world.foragers[forager_44].activity == :returning

  world.shade.frond = world.foragers[forager_44].place()
  while world.foragers[forager_44].ant.heat > 0 {
    world.tick()
    expect world.foragers[forager_44].activity is :detouring | :cooling
    expect plain_shade.cover(world.shade, world.foragers[forager_44].ant.at) == :shadow
  }

  expect world.foragers[forager_44].activity == :cooling
}

// This is the one exception to 46 °C. The sun grows while she's held, and she still has to run.
test "an ant that's held for minutes after she gives up gets home hotter than she reckoned" {
  var world = at_her_turn(), her = world.foragers[forager_44]
  while not world.foragers[forager_44].has_given_up { lure(edit world) }
  (seconds, body) = each((30, "45.8"), (250, "47.0"))
  world.pick_up(world.foragers[forager_44].place(), 1)
  world.run_for(seconds)
  world.set_down()
  while world.foragers[forager_44].is_out() {
    her = world.foragers[forager_44]
    world.tick()
  }

  expect body_of(her) == body and not her.ant.was_carried
}

test "a frond that circles the nest for two minutes takes no ant past 46 °C" {
  var world = World.opening()
  for tick in 0..120 * ticks_per_second {
    world.shade.frond = direction(F32(tick) / F32(30 * ticks_per_second) * tau) * 160
    world.tick()
    for worker in world.foragers { expect worker.ant.was_carried or worker.ant.heat <= 100_000 }
  }
}

// ## A stalk under the frond

// Counts the ticks of rest in a minute at a stalk that's 130 steps east, and then those beside it.
fn rests_with_frond_at(frond: Vec2) -> (Int, Int) {
  var world = World.opening(), at_stalk = 0, beside = 0
  world.shade.plant_or_pull(vec2(130, 0))
  world.shade.frond = frond
  for _ in 0..60 * ticks_per_second {
    before = copy world.foragers
    world.tick()
    for id, after in world.foragers {
      if after.activity != :cooling { continue }
      if plain_shade.is_nearer_than(1400, vec2(130, 0), after.ant.at) {
        at_stalk += 1
        expect after.ant.heat == max(before[id].ant.heat - 380, 0)
      } else {
        beside += 1
        expect after.ant.heat == max(before[id].ant.heat - 260, 0)
      }
    }
  }

  (at_stalk, beside)
}

test "with the frond over a stalk, every ant that stops to cool does so at the stalk" {
  (at_stalk, beside) = rests_with_frond_at(vec2(130, 0))
  expect at_stalk > 1000 and beside == 0
}

test "with the frond 50 steps from a stalk, some ants rest under each" {
  expect rests_with_frond_at(vec2(130, 50)) == (1397, 2842)
}

// ## Putting her back

fn roll_call(world: World) -> List<(Vec2, Vec2, Int, Activity)> {
  world.foragers.map(worker => (worker.place(), worker.sum(), worker.ant.heat, worker.activity))
}

// Lets her run until she's indoors, and gives what she did on the way.
fn see_her_in(edit world: World, id: Int) -> List<Activity> {
  who = world.identify(id)
  var doings = List<Activity>()
  while world.foragers[id].is_out() {
    if doings.last() != world.foragers[id].activity { doings.push(world.foragers[id].activity) }
    world.tick()
  }

  expect not world.has_lost(who)
  doings
}

test "a hunter that's put back goes in on time, and the noon still brings 522 morsels" {
  set_time_limit(120s)
  var world = World.opening()
  expect not world.can_put_back(forager_44)
  world.pick_up(world.foragers[forager_44].place(), 1)
  world.carry_to(hopeless_spot)
  expect not world.can_put_back(forager_44)
  world.set_down()

  world.put_back(forager_44)
  expect world.foragers[forager_44].place().map(shading.round) == vec2(85, 53)
  expect see_her_in(edit world, forager_44) == [:wandering, :returning]
  expect world.day.clock() == "11:55:45"
  run_to(edit world, "Dawn")
  expect world.tally == Tally { gathered: 522 }
}

test "whatever an ant is doing, drags that are undone at once leave the desert as it was" (
  seed: u8,
  spots: [(i8, i8); 2],
) {
  set_time_limit(120s)
  var world = busy_desert(seed)
  for activity in [Activity.wandering, :returning, :detouring, :cooling] {
    while world.foragers.all(worker => worker.activity != activity or worker.ant.was_carried) {
      world.tick()
    }

    id = world.foragers.find_where(
      worker => worker.activity == activity and not worker.ant.was_carried
    ) else panic("the loop waited for her")
    var untouched = copy world
    world.pick_up(world.foragers[id].place(), 0.01)
    for (x, y) in spots { world.carry_to(vec2(F32(x), F32(y))) }
    world.set_down()
    world.put_back(id)
    expect world.foragers[id].activity == activity

    world.tick()
    untouched.tick()
    expect roll_call(world) == roll_call(untouched) and world.tracks == untouched.tracks
  }
}

test "an ant that has walked since her ride doesn't go back to the rest that it interrupted" {
  var world = busy_desert(3)
  while world.foragers[1].activity != :cooling or world.foragers[1].ant.heat > 20_000 {
    world.tick()
  }

  expect world.foragers[1].has_morsel
  put_down(edit world, 1, vec2(0, 600))
  world.run_for(1)
  put_down(edit world, 1, vec2(600, 0))
  world.put_back(1)
  expect world.foragers[1].activity == :returning
}

// Forager 44 is 90 steps out, and has been searching for eight seconds.
fn as_she_searches() -> World {
  var world = at_her_turn()
  put_down(edit world, forager_44, south_of(world, forager_44, 90))
  while world.foragers[forager_44].activity != :searching { world.tick() }
  world.run_for(8)
  world
}

test "a searching ant that's put back runs straight in, and the move leaves no track" {
  var world = as_she_searches()
  world.put_back(forager_44)
  her = copy world.foragers[forager_44]
  expect her.place() == her.sum() and her.came_from == her.place() and her.ant.at.steps() > 20

  expect see_her_in(edit world, forager_44) == [:returning]
  expect world.tracks.marks.all(mark => (mark.to - mark.from).length() < 5)
}

test "an ant that's put back from a search, and carried off again, begins a new spiral" {
  var world = as_she_searches()
  world.put_back(forager_44)
  put_down(edit world, forager_44, south_of(world, forager_44, 90))
  while world.foragers[forager_44].activity != :searching { world.tick() }
  for _ in 0..ticks_per_second {
    world.tick()
    expect world.foragers[forager_44].sum().length() < 15
  }
}

test "a fainted ant can't be put back until shade has cooled her enough for the run" {
  var world = as_she_searches()
  while world.foragers[forager_44].activity != :fainted { world.tick() }
  before = roll_call(world)
  world.put_back(forager_44)
  expect roll_call(world) == before

  world.shade.frond = world.foragers[forager_44].place()
  while not world.can_put_back(forager_44) { world.tick() }
  expect world.foragers[forager_44].activity == :fainted
  world.shade.frond = none
  world.put_back(forager_44)
  expect see_her_in(edit world, forager_44) == [:returning]
}

test "whatever the viewer has done, an ant that's put back gets home, unless she's carried again" (
  scene: Scene,
  seconds: u8,
) {
  set_time_limit(240s)
  var world = busy_desert(scene.seed)
  world.day.tick = scene.hour.tick
  for meddling in scene.meddlings {
    meddle(edit world, meddling)
    world.run_for(seconds / 24)
  }

  world.set_down()
  var on_their_way = List<Int>()
  for id in 0..forager_count {
    if world.can_put_back(id) { on_their_way.push(id) }
    world.put_back(id)
  }

  while not on_their_way.is_empty() {
    for id in on_their_way {
      her = world.foragers[id]
      expect her.place() == her.sum() and her.activity is not :searching | :fainted
    }

    world.tick()
    on_their_way.retain(id => world.foragers[id].is_out() and world.wind?.rider != id)
  }
}

// ## Keeping still

// A click at pixel (224, 435) of a window of 960 by 600 casts this frond. It puts her resting place
// half way between two grains.
test "Forager 43 neither moves nor turns while she rests under a frond 168 west and 89 south" {
  var world = World.opening()
  world.shade.frond = vec2(-168.01596, 88.602165)
  while world.foragers[42].activity != :cooling { world.tick() }
  expect world.day.clock() == "11:55:36"

  resting = copy world.foragers[42]
  while world.foragers[42].activity == :cooling {
    her = world.foragers[42]
    expect (her.place(), her.heading, her.sum(), her.paces)
      == (resting.place(), resting.heading, resting.sum(), resting.paces)
    world.tick()
  }

  expect world.foragers[42].activity == :wandering and world.day.clock() == "11:55:40"
}
