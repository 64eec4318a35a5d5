import shading { vec2 }
import ../rules/grid { Offset }
import ./food { Carcass, falling_ticks }
import ./plain_shade

// One forager, alone under the fiercest sun.
data Trial {
  worker: Forager = Forager(0),
  shade: Shade = Shade(),
  food: Food = Food([]),
  rng: Rng = random.new(2),
}

fn Trial.tick(edit self, today: Day = Day { tick: day.noon_ticks / 2 }) {
  @worker.tick(today, @shade, edit @food, edit @rng)
}

fn Trial.run_until(edit self, is_done: fn(Forager) -> Bool) {
  for _ in 0..3000 {
    @tick()
    if is_done(@worker) { return }
  }

  panic("it never happened")
}

fn Trial.finish_outing(edit self) { @run_until(worker => worker.ant.errand is :home | :fainted) }

fn locust_at(at: Vec2) -> Food {
  Food([Carcass { insect: :locust, at, morsels: 30, age: falling_ticks }])
}

test "a forager goes back to a meal that she has found" {
  var trial = Trial { food: locust_at(vec2(110, -60)) }
  trial.worker.wander.goal = vec2(100, -50)
  for _ in 0..5 {
    trial.finish_outing()
    expect trial.worker.has_morsel
    trial.worker = trial.worker.next_outing(edit trial.rng)
  }

  expect trial.food.carcasses[0].morsels == 25
}

test "a hot ant detours to either kind of shade, and stays until she's cool" {
  var trial = Trial {}
  trial.worker.wander.goal = vec2(280, 0)
  trial.run_until(worker => worker.ant.errand == :homing)

  // Home is farther off than the far side of either patch.
  expect trial.worker.sum().length() > 60 + 32
  aside = trial.worker.place() + trial.worker.place().normalize_or_zero().perpendicular() * 60
  if each(true, false) { trial.shade.plant_or_pull(aside) } else { trial.shade.frond = aside }

  trial.run_until(worker => worker.activity != :detouring)
  expect trial.worker.activity == :cooling
  expect trial.shade.cover_at(trial.worker.place()) != :open_sand
  trial.run_until(worker => worker.activity != :cooling)
  expect trial.worker.ant.heat == 0 and trial.worker.activity == :wandering
}

test "an ant runs on past shade if home is nearer" {
  var trial = Trial {}
  trial.run_until(worker => worker.ant.errand == :homing and worker.sum().length() < 30)
  trial.shade.plant_or_pull(trial.worker.place() * 2.5)
  trial.run_until(worker => worker.activity != :returning or worker.ant.errand == :home)
  expect trial.worker.ant.errand == :home
}

test "a meal that's too far to reach comes within reach of a stalk" {
  has_stalk = each(true, false)
  var trial = Trial { food: locust_at(vec2(280, 0)) }
  trial.worker.wander.goal = vec2(280, 0)
  if has_stalk { trial.shade.plant_or_pull(vec2(200, 20)) }
  trial.finish_outing()
  expect trial.worker.ant.errand == :home and trial.worker.has_morsel == has_stalk
}

fn Trial.displace(edit self, by: Vec2) {
  @run_until(worker => worker.ant.errand == :homing)
  @worker.carry_to(@worker.place() + by)
  @worker.set_down()
}

test "a spiral finds the nest from a short way off, in any direction" {
  var trial = Trial {}
  trial.displace(direction(F32(each(0..12)) * 0.52) * F32(each(15, 30, 45)))
  trial.finish_outing()
  expect trial.worker.ant.errand == :home
}

test "a spiral widens around the place where the nest would have been" {
  var trial = Trial {}
  trial.displace(vec2(0, 400))
  trial.run_until(worker => worker.activity == :searching)
  var radius: F32 = 0
  for _ in 0..10 {
    paces = trial.worker.paces
    trial.run_until(worker => worker.paces == paces + 50)
    wider = (trial.worker.place() - vec2(0, 400)).length()
    expect radius < wider < 50
    radius = wider
  }
}

test "stalks let an ant search for long enough to get home" {
  has_stalks = each(true, false)
  var trial = Trial {}
  trial.displace(vec2(0, 90))
  if has_stalks { trial.shade.plant_or_pull(vec2(0, 90)) }
  trial.finish_outing()
  expect trial.worker.ant.errand == (if has_stalks { :home } else { :fainted })
}

test "an ant that has fainted is lost, unless she's laid at the nest's door" {
  var trial = Trial {}
  trial.displace(vec2(0, 400))
  trial.finish_outing()
  is_rescued = each(true, false)
  if is_rescued {
    trial.worker.carry_to(vec2(5, 5))
    trial.worker.set_down()
  }

  trial.run_until(worker => worker.is_lost() or worker.ant.errand == :home)
  expect trial.worker.is_lost() != is_rescued
}

test "an ant that's held takes no steps and no heat" {
  var trial = Trial {}
  trial.run_until(worker => worker.paces == 50)
  trial.worker.carry_to(vec2(70, 70))
  before = trial.worker.ant
  trial.tick()
  after = trial.worker.ant
  expect (after.at, after.reckoning.sum, after.heat)
    == (before.at, before.reckoning.sum, before.heat)
}

test "an ant makes for shade at 39 °C, or at 46 °C if she's searching" {
  var trial = Trial {}
  is_searching = each(true, false)
  if is_searching {
    trial.displace(vec2(0, 400))
    trial.run_until(worker => worker.activity == :searching)
  }

  while trial.worker.activity != :detouring {
    trial.shade.frond = trial.worker.place() + vec2(80, 0)
    trial.tick()
  }

  expect heat.celsius(trial.worker.ant.heat).to_fixed(1)
    == (if is_searching { "46.0" } else { "39.0" })
}

test "an ant that has fainted lasts for 40 seconds" {
  var trial = Trial {}
  trial.displace(vec2(0, 400))
  trial.finish_outing()
  for second in 1..=40 {
    for _ in 0..30 { trial.tick() }
    expect trial.worker.is_lost() == (second == 40)
  }
}

test "an ant that's kept cool gives up her hunt after 1,200 steps" {
  var trial = Trial {}
  for _ in 0..1200 {
    trial.shade.frond = trial.worker.place()
    trial.tick()
    expect trial.worker.activity == :wandering
  }

  trial.tick()
  expect trial.worker.activity == :returning
}

// ## The run home

// She has walked straight there under the mildest sun.
fn trial_at(spot: Offset) -> Trial {
  var trial = Trial {}
  trial.worker.activity = :wandering
  while trial.worker.ant.at != spot {
    way = spot.minus(trial.worker.ant.at)
    trial.worker.ant.advance(way.minus(way.one_step_shorter()), 100, :open_sand)
  }

  trial
}

test "in sight of the nest, each step home still takes one off her estimate" {
  // These spots are all just under nine steps away, where rounding matters most.
  for x in 0..900 {
    var trial = trial_at(Offset { x, y: (900 * 900 - x * x).isqrt() })
    trial.worker.ant.head_home()
    for left in reverse 0..9 {
      trial.tick()
      expect trial.worker.ant.reckoning.sum.steps() == left
    }

    expect trial.worker.ant.errand == :home
  }
}

test "from the step after she turns back, she passes shade if home is nearer than its far side" {
  var trial = trial_at(Offset { x: 6000, y: 0 })
  while trial.worker.ant.heat <= 30_000 { trial.worker.ant.advance(grid.zero, 100, :open_sand) }
  trial.worker.take_morsel_home()
  trial.worker.activity = each(Activity.wandering, :returning)

  (far_side, activity) =
    each((59, Activity.detouring), (61, Activity.returning), (90, Activity.returning))
  if each(true, false) {
    trial.shade.plant_or_pull(vec2(60, F32(far_side - 14)))
  } else {
    trial.shade.frond = vec2(60, F32(far_side - 32))
  }

  trial.tick()
  expect trial.worker.activity == activity
}

test "an ant whose margin runs out on her way to shade goes home instead, if that's nearer" {
  var trial = trial_at(Offset { x: 2000, y: 0 })
  while trial.worker.ant.heat < 66_000 { trial.worker.ant.advance(grid.zero, 100, :open_sand) }
  trial.shade.plant_or_pull(vec2(100, 0))
  trial.tick()
  expect trial.worker.activity == :detouring and trial.worker.ant.errand == :foraging

  trial.run_until(worker => worker.ant.errand == :home or worker.ant.heat > 71_000)
  expect trial.worker.ant.errand == :home
}

test "shade that stays put never draws an ant past 43.1 °C, wherever and whenever it's offered" (
  spot: (i8, i8),
  stalks: [(i8, i8); 3],
  frond: (i8, i8),
  steps_to_spare: u8,
) {
  set_time_limit(120s)
  var trial = trial_at(Offset { x: Int(spot.0) * 50, y: Int(spot.1) * 50 })
  spare = (Int(steps_to_spare) / 4 + 1) * heat.fiercest_sun
  while trial.worker.ant.margin() - trial.worker.ant.return_cost(heat.fiercest_sun) > spare {
    trial.worker.ant.advance(grid.zero, 100, :open_sand)
  }

  for (x, y) in stalks[..each(0, 1, 3)] { trial.shade.plant_or_pull(vec2(F32(x), F32(y))) }
  if each(true, false) { trial.shade.frond = vec2(F32(frond.0), F32(frond.1)) }
  trial.run_until(worker => worker.ant.errand == :home or worker.ant.heat > 71_000)
  expect trial.worker.ant.errand == :home
}

// She has been walked east until she can barely get home without fainting, which is farther than
// any shade would lure her.
fn walked_to_her_limit() -> Trial {
  var trial = trial_at(Offset { x: 5000, y: 0 })
  for _ in 0..700 {
    trial.worker.ant.advance(Offset { x: 100, y: 0 }, 160, :open_sand)
  }

  expect trial.worker.ant.heat + trial.worker.ant.return_cost(160) > heat.fainting - 2 * 160
  trial
}

fn lured_until_she_gives_up() -> Trial {
  var trial = Trial {}
  trial.run_until(worker => worker.paces == 50)
  while not trial.worker.has_given_up {
    trial.shade.frond = trial.worker.place() + vec2(90, 0)
    trial.tick()
  }

  trial
}

test "an ant that's far out, and then carried to the nest's door, goes in however large her sum" {
  var trial = each(walked_to_her_limit(), lured_until_she_gives_up())
  trial.worker.carry_to(vec2(-8, 0))
  trial.worker.set_down()
  for _ in 0..8 { trial.tick() }
  expect trial.worker.ant.errand == :home
}

// ## Shade that runs away

// For some ticks the frond is kept right over her, or else with its edge a little way beyond her.
type Ploy = over(ticks: u8) | beyond(ticks: u8, gap: u8, aside: i8)

fn Ploy.ticks(self) -> Int {
  match self {
    :over(ticks) => Int(ticks) / 4 + 1
    :beyond(ticks, _, _) => Int(ticks) * 2 + 1
  }
}

fn Ploy.frond_for(self, worker: Forager) -> Vec2 {
  outward = ground.angle_of(worker.sum())
  match self {
    :over(_) => worker.place() + direction(outward) * 30
    :beyond(_, gap, aside) =>
      worker.place() + direction(outward + F32(aside) / 80) * F32(33 + gap / 8)
  }
}

// Plays the ploys on her in turn while the day goes on, until her outing is over. `check` sees her
// before and after each tick.
fn Trial.tease(edit self, start: Int, ploys: [Ploy], check: fn(Forager, Forager, Day, Shade)) {
  var today = Day { tick: start }
  loop {
    for ploy in ploys {
      for _ in 0..ploy.ticks() {
        before = copy @worker
        @shade.frond = ploy.frond_for(before)
        today.advance()
        @tick(today: today)
        check(before, @worker, today, @shade)
        if @worker.ant.errand is :home | :searching or today.tick == 0 { return }
      }
    }
  }
}

test "however and whenever the frond is moved, an ant that nobody has carried stays under 46 °C" (
  ploys: [Ploy; 8],
  start: u16,
) {
  set_time_limit(120s)
  var trial = Trial {}
  trial.tease(start % day.noon_ticks, ploys, (_, after, _, _) => {
    expect after.ant.heat < 100_000
  })
}

test "a homeward ant gambles on shade up to 45.5 °C, and then runs home until she's in shade" (
  ploys: [Ploy; 8],
  start: u16,
  ride: (i8, i8)?,
) {
  set_time_limit(120s)
  var trial = trial_at(Offset { x: 20_000, y: 0 }), has_given_up = false
  if ride is some((x, y)) { trial.worker.carry_to(vec2(F32(x), 2000 + F32(y))) }
  trial.worker.take_morsel_home()
  trial.worker.activity = :returning
  trial.tease(start % day.noon_ticks, ploys, (before, after, today, shade) => {
    is_shaded = plain_shade.cover(shade, before.ant.at) != :open_sand
    if is_shaded { has_given_up = false }

    // From this far out, home is never as near as the frond's far side.
    steps = before.ant.reckoning.sum.steps()
    is_hot = before.ant.heat > (if before.activity == :returning { 30_000 } else { 0 })
    if steps < 100 or not is_hot { return }

    if after.activity is :detouring | :cooling {
      expect not has_given_up
      expect is_shaded or after.ant.heat + after.ant.reckoning.sum.steps() * today.sun() < 95_000
    } else {
      // A step adds its own heat, and that of two more steps home at most.
      expect not is_shaded
      expect has_given_up or before.ant.heat + (steps + 3) * today.sun() >= 95_000
      expect after.ant.reckoning.sum == before.ant.reckoning.sum.one_step_shorter()
      has_given_up = true
    }
  })
}

test "the longest run that shade can leave her, under the sun that grows fastest, ends under 46 °C" {
  var trial = Trial {}, today = Day { tick: each(0..100) * 30 }, farthest = 0
  while trial.worker.ant.errand != :home {
    // She's shaded just enough to be led on at nearly 36 °C, for as long as she'll come.
    her = trial.worker
    has_set_out = her.activity == :detouring
    is_led_in_shade = has_set_out and her.ant.heat > 400 and her.ant.at.steps() == farthest
    trial.shade.frond = her.place() + vec2(if is_led_in_shade { 31 } else { 33 }, 0)
    today.advance()
    trial.tick(today: today)
    farthest = max(farthest, trial.worker.ant.at.steps())
  }

  expect farthest > 650 and 95_000 < trial.worker.ant.heat < 100_000
}

test "giving up on shade is no bar to a detour once she's searching" {
  var trial = lured_until_she_gives_up()
  trial.worker.carry_to(trial.worker.place() + vec2(0, 600))
  trial.worker.set_down()
  trial.run_until(worker => worker.activity == :searching)
  trial.shade.frond = trial.worker.place() + vec2(90, 0)
  trial.run_until(worker => worker.activity != :searching)
  expect trial.worker.activity == :detouring and heat.celsius(trial.worker.ant.heat) < 46.1
}

test "nightfall isn't shade, so an ant that has given up keeps running" {
  var trial = lured_until_she_gives_up()
  while trial.worker.ant.errand != :home {
    trial.shade.frond = trial.worker.place() + vec2(40, 0)
    trial.tick(today: Day { tick: day.noon_ticks })
    expect trial.worker.activity == :returning
  }
}

// ## Shade upon shade

test "a stalk under the frond cools at the stalk's rate, and the rest of the frond at its own" {
  (east, celsius) = each((105, "40.962"), (120, "40.974"))
  var trial = Trial {}
  trial.shade.plant_or_pull(vec2(100, 0))
  trial.shade.frond = vec2(100, 0)
  trial.run_until(worker => worker.is_out())
  while trial.worker.ant.heat < 50_000 { trial.worker.ant.advance(grid.zero, 140, :open_sand) }
  trial.worker.carry_to(vec2(F32(east), 0))
  trial.worker.set_down()
  expect heat.celsius(trial.worker.ant.heat) == 41.0

  trial.tick()
  expect heat.celsius(trial.worker.ant.heat).to_fixed(3) == celsius
}

test "a stalk cools as fast at night" {
  var trial = Trial {}
  trial.run_until(worker => worker.paces == 100)
  trial.shade.plant_or_pull(trial.worker.place())
  trial.tick(today: Day { tick: day.noon_ticks })
  expect trial.worker.ant.heat == 100 * 160 - 380
}

test "a stalk cools as fast in the nest's doorway" {
  var trial = Trial {}
  trial.displace(vec2(0, 400))
  trial.finish_outing()
  trial.worker.carry_to(vec2(5, 5))
  trial.worker.set_down()
  trial.shade.plant_or_pull(vec2(5, 5))
  trial.tick()
  expect trial.worker.ant.heat == heat.fainting - 380
}

test "wherever the frond falls, an ant rests at her stalk just as she would without it" (
  bearing: u8,
  east: i8,
  south: i8,
) {
  var alone = Trial { worker: Forager(F32(bearing)) }
  alone.run_until(worker => worker.ant.heat > uncomfortable)
  stalk = alone.worker.place()
  alone.shade.plant_or_pull(stalk)
  alone.run_until(worker => worker.activity == :cooling)

  var covered = copy alone
  covered.shade.frond = stalk + vec2(F32(east), F32(south)) / 3
  while alone.worker.ant.heat > 0 {
    alone.tick()
    covered.tick()
    expect covered.worker.activity == :cooling and covered.worker.place() == alone.worker.place()
    expect covered.worker.ant.heat == alone.worker.ant.heat
  }
}

// She's 200 steps east of the nest, and hot enough to want shade.
fn wanting_shade(errand: Errand, bearing: F32) -> Trial {
  var trial = trial_at(Offset { x: 20_000, y: 0 })
  trial.worker.wander = Wander(bearing)
  while trial.worker.ant.heat < 45_000 { trial.worker.ant.advance(grid.zero, 100, :open_sand) }
  if errand != :foraging { trial.worker.take_morsel_home() }
  if errand is :searching | :fainted {
    trial.worker.carry_to(vec2(400, 0))
    trial.worker.set_down()
    trial.run_until(worker => worker.ant.errand == errand and worker.ant.heat > 101_000)
  }

  trial
}

test "however shade overlaps, an ant under the frond rests at the nearest stalk that it covers" (
  bearing: u8,
  frond: (i8, i8),
  stalks: [(i8, i8); 4],
) {
  set_time_limit(120s)
  var trial = wanting_shade(each(Errand.foraging, :homing, :searching), F32(bearing))
  middle = trial.worker.place() + vec2(F32(frond.0), F32(frond.1)) / 5.7
  trial.shade.frond = middle

  // The stalks are there when she comes, or are planted once she has settled.
  if each(true, false) { trial.run_until(worker => worker.activity == :cooling) }
  for (x, y) in stalks[..each(1, 4)] {
    trial.shade.plant_or_pull(middle + vec2(F32(x), F32(y)) * 0.3)
  }

  covered = trial.shade.stalks.filter(
    stalk => plain_shade.is_nearer_than(3200, middle, ground.in_grains(stalk.at))
  )
  start = trial.worker.ant.at
  nearest = covered.map(stalk => plain_shade.squared_grains(stalk.at, start).isqrt()).min()

  // She never leaves the shade, and makes straight for that stalk until she's at one. The desert
  // rounds differently, so within a grain of a patch's edge either side is right.
  var steps = 0
  loop {
    from = trial.worker.ant.at
    trial.tick()
    at = trial.worker.ant.at
    steps += 1
    expect plain_shade.cover(trial.shade, at, wider: 1) != :open_sand
    if plain_shade.cover(trial.shade, from, wider: -1) == :stalk {
      expect plain_shade.cover(trial.shade, at, wider: 1) == :stalk
    } else if plain_shade.cover(trial.shade, from, wider: 1) != :stalk and nearest is some(grains) {
      expect covered.any(stalk => plain_shade.is_nearer_than(grains - steps * 99 + 3, stalk.at, at))
    }

    if trial.worker.activity != :detouring { break }
  }

  expect trial.worker.activity == :cooling
  expect covered.is_empty() or plain_shade.cover(trial.shade, trial.worker.ant.at) == :stalk
}

test "a stalk is covered just if it's within 32 steps of the frond's middle" {
  (north, cover) = each((31.9, Cover.stalk), (32.1, Cover.shadow))
  var trial = wanting_shade(:foraging, 0)
  trial.shade.frond = vec2(200, 0)
  trial.shade.plant_or_pull(vec2(200, -F32(north)))
  trial.run_until(worker => worker.activity == :cooling)
  expect plain_shade.cover(trial.shade, trial.worker.ant.at) == cover
}

test "an ant that has fainted under the frond lies still, and goes to its stalk once she's round" {
  var trial = wanting_shade(:fainted, 0)
  fell_at = trial.worker.place()
  trial.shade.frond = fell_at
  trial.shade.plant_or_pull(fell_at + vec2(25, 0))
  trial.run_until(worker => worker.ant.errand != :fainted)
  expect trial.worker.place() == fell_at
  trial.run_until(worker => worker.activity == :cooling)
  expect plain_shade.cover(trial.shade, trial.worker.ant.at) == :stalk
}

test "a covered stalk has no say in whether a homeward ant seeks shade" {
  var trial = trial_at(Offset { x: 4000, y: 0 })
  while trial.worker.ant.heat <= 30_000 { trial.worker.ant.advance(grid.zero, 100, :open_sand) }
  trial.worker.take_morsel_home()

  // Home is 40 steps off. It's the frond's far side that she measures to, and not the stalk's.
  (frond, stalk, activity) = each((9, 15, Activity.returning), (7, 35, Activity.detouring))
  trial.shade.frond = vec2(40, F32(frond))
  trial.shade.plant_or_pull(vec2(40, F32(stalk)))
  trial.tick()
  expect trial.worker.activity == activity
}

// ## Keeping still

fn somewhere_near(edit rng: Rng, place: Vec2, steps: F32) -> Vec2 {
  place + direction(ground.any_angle(edit rng)) * ground.any_between(edit rng, 0, steps)
}

// Rounding only goes wrong at a few places in a thousand, so each run tries a hundred.
test "in any crowd of shade, an ant that has come to rest stays there and keeps still" (seed: u32) {
  set_time_limit(240s)
  var rng = random.new(seed)
  hot = wanting_shade(each(Errand.foraging, :homing, :searching), ground.any_angle(edit rng))
  for _ in 0..100 {
    var trial = copy hot
    middle = somewhere_near(edit rng, vec2(1200, 0), 1000)
    trial.worker.carry_to(middle)
    trial.worker.set_down()
    trial.shade.frond = somewhere_near(edit rng, middle, 30)
    for _ in 0..rng.between(0, 8) {
      trial.shade.plant_or_pull(somewhere_near(edit rng, middle, 40))
    }

    trial.run_until(worker => worker.activity == :cooling)

    resting = copy trial.worker
    for _ in 0..5 {
      trial.tick()
      her = trial.worker
      expect her.activity == :cooling
      expect (her.place(), her.heading, her.sum(), her.paces)
        == (resting.place(), resting.heading, resting.sum(), resting.paces)
    }
  }
}
