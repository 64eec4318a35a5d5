import shading { vec2 }
import ./staging { Hour, at_her_turn, forager_44, hopeless_spot, put_down, run_to, south_of }
import ./world { set_clock }

fn course_of(world: World, id: Int) -> Course {
  some(:foreseen(course)) = of(world, id) else panic("her outlook gives no time")
  course
}

fn time_of(world: World, id: Int) -> (Fate, Int) {
  course = course_of(world, id)
  (course.fate, course.seconds())
}

// Lets go, and runs the real desert along the course. It tells of each fate by its own means.
fn see_it_come_true(edit world: World, id: Int) {
  course = course_of(world, id)
  world.set_down()
  expect course.way[0] == world.foragers[id].place()
  for ticks in 1..=course.ticks() {
    before = copy world.foragers[id]
    world.tick()
    after = world.foragers[id]
    (fate, place) = if after.number != before.number {
      (Fate.lost, before.place())
    } else if not after.is_out() {
      (Fate.home, vec2(0, 0))
    } else if after.ant.errand == :fainted and before.ant.errand != :fainted {
      (Fate.faints, after.place())
    } else {
      (Fate.still_out, after.place())
    }

    expect place == course.way[ticks]
    expect fate == (if ticks == course.ticks() { course.fate } else { :still_out })
  }

  if course.fate == :still_out { expect course.ticks() == 3600 }
}

// ## Outlooks in the first noon

test "a hunter that's dragged far is likely to faint, and then faints and is lost as foreseen" {
  var world = World.opening()
  expect of(world, forager_44) is none
  put_down(edit world, forager_44, hopeless_spot)
  while world.foragers[forager_44].ant.errand == :foraging {
    expect of(world, forager_44) is some(:likely_faint)
    world.tick()
  }

  expect world.day.clock() == "11:55:38" and time_of(world, forager_44) == (:faints, 38)
  see_it_come_true(edit world, forager_44)
  expect world.day.clock() == "11:56:15"
  expect world.foragers[forager_44].place().map(shading.round) == vec2(-217, 59)

  expect time_of(world, forager_44) == (:lost, 40)
  see_it_come_true(edit world, forager_44)
  expect world.day.clock() == "11:56:55" and of(world, forager_44) is none
}

test "a hunter is likely to find the nest if she's out by 60 steps, and not by a grain more" {
  var world = World.opening()
  start = world.foragers[forager_44].place()
  world.pick_up(start, 1)
  expect of(world, forager_44) is none

  drags: List<(F32, Int, Bool)> = [
    (60, 60, true), (60.01, 61, false), (61, 61, false), (0, 0, true),
  ]
  for (south, steps, is_likely_home) in drags {
    world.carry_to(start + vec2(0, south))
    expect world.foragers[forager_44].ant.error().steps() == steps
    expect (of(world, forager_44) is some(:likely_home)) == is_likely_home
    expect (of(world, forager_44) is some(:likely_faint)) != is_likely_home
  }
}

test "in the hand, her outlook is for letting go here and now" {
  var world = at_her_turn()
  start = world.foragers[forager_44].place()
  world.pick_up(start, 1)
  for (south, time) in [(F32(40), (Fate.home, 19)), (70, (:faints, 38)), (60, (:home, 28))] {
    world.carry_to(start + vec2(0, south))
    expect time_of(world, forager_44) == time
  }

  if each(true, false) {
    see_it_come_true(edit world, forager_44)
    expect world.day.clock() == "11:56:06" and of(world, forager_44) is none
  } else {
    run_to(edit world, "11:59:38")
    expect time_of(world, forager_44) == (:faints, 28)
    see_it_come_true(edit world, forager_44)
  }
}

test "a stalk saves her in two visits, for as long as it's planted" {
  var world = at_her_turn()
  put_down(edit world, forager_44, south_of(world, forager_44, 90))
  for time in [(Fate.faints, 38), (:home, 82), (:faints, 38)] {
    expect time_of(world, forager_44) == time
    world.shade.plant_or_pull(vec2(0, 90))
  }

  // She also runs through its shade once, but only a visit keeps her there for long.
  var visits = 0, ticks_there = 0
  for place in course_of(world, forager_44).way {
    ticks_there = if (place - vec2(0, 90)).length() < 14 { ticks_there + 1 } else { 0 }
    if ticks_there == 150 { visits += 1 }
  }

  expect visits == 2
  see_it_come_true(edit world, forager_44)
  expect world.day.clock() == "11:56:59"
}

test "an ant that would cool and hunt again has only the rule of thumb" {
  var world = at_her_turn()
  put_down(edit world, forager_44, south_of(world, forager_44, 40))
  world.shade.frond = world.foragers[forager_44].place()
  expect of(world, forager_44) is some(:likely_home)
}

test "her outlook reckons on the night, and on the next day" {
  set_time_limit(120s)
  var world = World.opening()
  run_to(edit world, "12:04:40")
  her = copy world.foragers[12]
  expect her.has_morsel and her.place().map(shading.round) == vec2(-109, -100)

  var farther = copy world
  put_down(edit farther, 12, south_of(world, 12, 120))
  expect time_of(farther, 12) == (:faints, 107)
  see_it_come_true(edit farther, 12)

  put_down(edit world, 12, south_of(world, 12, 100))
  expect time_of(world, 12) == (:home, 67)
  see_it_come_true(edit world, 12)
  expect (world.day.number, world.day.clock()) == (2, "11:55:14")
}

test "the frond over a fainted ant leaves her still out in two minutes" {
  var world = World.opening()
  put_down(edit world, forager_44, hopeless_spot)
  run_to(edit world, "11:56:32")
  expect time_of(world, forager_44) == (:lost, 24)
  world.shade.frond = world.foragers[forager_44].place()
  expect time_of(world, forager_44) == (:still_out, 120)
  see_it_come_true(edit world, forager_44)
}

test "each ant that a whirlwind takes has no outlook until she lands, and then a true one" {
  set_time_limit(120s)
  var world = World.opening(), judged = Set<Int>(), times_given = 0
  while world.day.clock() != "Dawn" {
    world.tick()
    for id, worker in world.foragers {
      outlook = of(world, id)
      expect (outlook is none) == (not worker.ant.was_carried or worker.activity == :carried)
      if outlook is not some(:foreseen(_)) {
        _ = judged.swap_remove(id)
      } else if not judged.has(id) {
        var twin = copy world
        see_it_come_true(edit twin, id)
        judged.add(id)
        times_given += 1
      }
    }
  }

  expect times_given > 10 and world.tally.gathered == 522
}

// ## Whatever the viewer has done

test "a hunter that's held past dusk has a time, unless the night is about to end" {
  var world = World.opening()
  world.pick_up(world.foragers[forager_44].place(), 1)
  world.carry_to(south_of(world, forager_44, 20))
  set_clock(edit world, day.noon_ticks - 1)
  expect of(world, forager_44) is some(:likely_home)

  set_clock(edit world, day.noon_ticks + day.night_ticks - 1)
  expect of(world, forager_44) is some(:likely_home)

  set_clock(edit world, day.noon_ticks)
  expect course_of(world, forager_44).fate == :home
  see_it_come_true(edit world, forager_44)
}

data Spot { east: i8, south: i8 }

fn Spot.offset(self) -> Vec2 { vec2(F32(@east), F32(@south)) }

// After her turn she's dragged aside, and left for `seconds`. Then shade is put near her, and she
// may be taken up again.
data Ordeal { hour: Hour, aside: Spot, seconds: u8, stalks: [Spot?; 2], frond: Spot?, again: Spot? }

// This is none if she has got home by then.
fn after(ordeal: Ordeal) -> World? {
  var world = World(3)
  set_clock(edit world, ordeal.hour.tick)
  while world.foragers[0].ant.errand == :foraging or world.wind?.rider == 0 { world.tick() }
  put_down(edit world, 0, world.foragers[0].place() + ordeal.aside.offset())
  world.run_for(ordeal.seconds / 4)

  her = copy world.foragers[0]
  if not her.ant.was_carried or her.activity == :carried { return none }
  for spot in ordeal.stalks {
    if spot is some(near) { world.shade.plant_or_pull(her.place() + near.offset() / 2) }
  }

  world.shade.frond = ordeal.frond.map(near => her.place() + near.offset() / 2)
  if ordeal.again is some(spot) {
    world.pick_up(her.place(), 0.01)
    world.carry_to(her.place() + spot.offset())
  }

  world
}

test "whatever has been done to her, a time comes true, and none is given only if she hunts" (
  ordeal: Ordeal,
) {
  set_time_limit(240s)
  var world = after(ordeal) else return
  her = copy world.foragers[0]
  if of(world, 0) is some(:foreseen(_)) { return see_it_come_true(edit world, 0) }

  world.set_down()
  var ticks = 0
  while not has_hunted(her, world.foragers[0]) {
    world.tick()
    ticks += 1
    expect ticks <= 3600 and world.foragers[0].is_out() and world.foragers[0].activity != :fainted
  }
}

// A hunt may be over in the tick that it begins, if she rests beside a meal.
fn has_hunted(before: Forager, now: Forager) -> Bool {
  now.ant.errand == :foraging or now.activity == :wandering or now.has_morsel != before.has_morsel
}

fn is_same(one: Outlook?, other: Outlook?) -> Bool {
  match (one, other) {
    (some(:foreseen(a)), some(:foreseen(b))) => a.fate == b.fate and a.way == b.way
    (some(:likely_home), some(:likely_home)) | (some(:likely_faint), some(:likely_faint)) => true
    else => one is none and other is none
  }
}

test "an outlook that's kept from frame to frame is the one that a fresh look would give" (
  ordeal: Ordeal,
  frames: [u8; 12],
) {
  set_time_limit(240s)
  var world = after(ordeal) else return
  var kept = of(world, 0)
  for frame, ticks in frames {
    if frame == 3 { world.set_down() }
    for _ in 0..ticks { world.tick() }
    renew(edit kept, world, 0, ticks)
    expect is_same(kept, of(world, 0))
  }
}

test "a kept outlook turns to the next fate on the very tick, and to one that comes into view" {
  set_time_limit(120s)
  var world = at_her_turn(), fates = List<Fate>()
  put_down(edit world, forager_44, south_of(world, forager_44, each(90, 109)))
  if world.foragers[forager_44].ant.error().steps() > 100 { world.shade.plant_or_pull(vec2(0, 94)) }

  var kept = of(world, forager_44)
  while kept is some(:foreseen(course)) {
    is_near_a_change = course.ticks() < 3 or course.ticks() > 3597
    if fates.last() != course.fate { fates.push(course.fate) }
    world.tick()
    renew(edit kept, world, forager_44, 1)
    if is_near_a_change { expect is_same(kept, of(world, forager_44)) }
  }

  expect fates == (if world.shade.is_empty() { [:faints, :lost] } else { [:still_out, :home] })
}

// ## Who needs shade most

test "the most urgent is the one with least time left, unless she has just been shaded" {
  var world = World.opening()
  put_down(edit world, forager_44, hopeless_spot)
  expect most_urgent(world) is none
  run_to(edit world, "11:56:54")
  while world.foragers.count(worker => worker.needs_shade()) < 2 { world.tick() }
  expect most_urgent(world) == forager_44 and time_of(world, forager_44) == (:lost, 1)

  var shaded = copy world
  shaded.shade.frond = world.foragers[forager_44].place()
  expect most_urgent(shaded) == 31

  see_it_come_true(edit world, forager_44)
  expect most_urgent(world) == 31 and time_of(world, 31) == (:lost, 39)
  expect world.foragers[forager_44].number == 45
}

// An ant's time stands still while she's held, which is how these two are brought to a tie.
test "of two that have the same time left, the lower number is the more urgent, and not the place" {
  var world = World(3)
  world.run_for(2)
  put_down(edit world, 0, vec2(0, 600))
  while world.foragers[0].number == 1 or world.foragers[0].paces < 20 { world.tick() }
  while world.foragers[1].activity != :wandering { world.tick() }
  for id in [0, 1] { put_down(edit world, id, vec2(F32(id) * 900, 600)) }
  while not world.foragers[..2].all(worker => worker.needs_shade()) { world.tick() }

  first = if world.foragers[0].ticks_left() < world.foragers[1].ticks_left() { 0 } else { 1 }
  expect most_urgent(world) == first
  world.pick_up(world.foragers[first].place(), 1)
  while world.foragers[0].ticks_left() != world.foragers[1].ticks_left() { world.tick() }
  expect world.foragers[0].number == 45 and most_urgent(world) == 1
}
