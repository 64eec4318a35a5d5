// A worker, and the choices that she makes. Her `Ant` keeps the rules, so these are only wishes.
import random { Rng }
import shading { Vec2, direction }
import ../rules/ant { Ant, Errand }
import ../rules/grid { Step }
import ../rules/heat { Cover }
import ./day { Day }
import ./food { Food }
import ./ground
import ./laws
import ./shade { Patch, Shade }
import ./spiral { Spiral }
import ./wander { Wander }

// She looks for shade from 39 °C. That's before a run straight out would have to turn back.
const uncomfortable = 30_000

// A searching ant holds out until 46 °C, or she would rest for longer than she searched.
const desperate = 100_000

// A homeward ant won't gamble on shade if she could then expect to get home at 45.5 °C. The half
// degree that's left below 46 °C is for a sun that grows fiercer during her run.
const reckless = 95_000

// She aims to one side of a patch's middle, so a step may bring her only this much nearer its edge.
const least_gain = 0.75

// A perch is seldom on a whole grain, so she's on it once she's within this part of a step.
const perch_radius = 0.05

// With enough shade she could hunt for ever, so she gives up after this many steps.
const most_paces = 1200

// An ant that has fainted lasts this long without shade.
const ticks_until_lost = 40 * day.ticks_per_second

// What she's doing, as a viewer would describe it.
pub type Activity =
  | indoors
  | wandering
  | returning
  | searching
  | detouring
  | cooling
  | carried
  | fainted

type ActivityOnSand = Activity where it is not :indoors | :carried

// What she means to do in one tick. To `give_up` is to run home in place of a detour that's too
// risky.
type Plan = lie_still | go_in | detour(perch: Vec2) | give_up | hunt | search | run_home

// `came_from` is where she was a tick ago, and `paces` counts her steps since she left the nest.
// `has_given_up` is set once a detour has proved too risky, until she has been in shade.
// `number` is what the viewer knows her by. `interrupted` is what she was doing when she was first
// lifted, until she walks again.
pub type Forager {
  pub readonly number: Int,
  pub readonly ant: Ant,
  pub readonly activity: Activity = :indoors,
  pub readonly heading: F32,
  pub readonly came_from: Vec2 = Vec2.zero(),
  pub readonly paces: Int = 0,
  pub readonly has_morsel: Bool = false,
  pub readonly has_given_up: Bool = false,
  wander: Wander,
  spiral: Spiral,
  ticks_to_wait: Int,
  ticks_scorched: Int = 0,
  interrupted: ActivityOnSand? = none,
}
  // She's only lost by lying at 53.6 °C.
  claim @ticks_scorched == 0 or @ant.heat == heat.fainting
  // Only the passing of time changes her sum, her heat or her errand. Handling her never does,
  // but that putting her back ends her search or her faint.
  claim every pub method except [tick, put_back] { laws.knows_the_same(old self, self) }
  // Nothing that happens to her makes her another ant.
  claim every pub method { @number == old @number }

// She begins in the nest, and sets out with a sum of zero after her wait.
pub fn Forager.new(bearing: F32, ticks_to_wait: Int = 0, number: Int = 1) -> Forager {
  Forager {
    number,
    ant: Ant(),
    heading: bearing,
    wander: Wander(bearing),
    spiral: Spiral(bearing),
    ticks_to_wait,
  }
}

// With no scent trail, she can't tell her sisters of a find. But she can go back to it herself.
pub fn Forager.next_outing(self, edit rng: Rng) -> Forager {
  var rested = Forager(ground.any_angle(edit rng), rng.between(30, 150), number: @number)
  if @has_morsel { rested.wander.goal = @wander.goal }
  rested
}

pub fn replacement(number: Int, edit rng: Rng) -> Forager {
  Forager(ground.any_angle(edit rng), 10 * day.ticks_per_second, number: number)
}

pub fn Forager.place(self) -> Vec2 { ground.in_steps(@ant.at) }

// `between` runs from 0 at the tick before the latest to 1 at the latest.
pub fn Forager.place_between_ticks(self, between: F32) -> Vec2 { @came_from.mix(@place(), between) }

// Where she thinks she is.
pub fn Forager.sum(self) -> Vec2 { ground.in_steps(@ant.reckoning.sum) }

pub fn Forager.is_out(self) -> Bool { @activity != :indoors }

// She has died of the heat. An ant that can't find the nest isn't called lost, but searching.
pub fn Forager.is_lost(self) -> Bool { @ticks_scorched >= ticks_until_lost }

pub fn Forager.needs_shade(self) -> Bool { @ant.heat == heat.fainting }

// How much longer she can lie at 53.6 °C.
pub fn Forager.ticks_left(self) -> Int { ticks_until_lost - @ticks_scorched }

pub fn Forager.stand_still(edit self) { @came_from = @place() }

// Until she's set down, she takes no steps, and is too far from the sand to heat up.
pub fn Forager.lift(edit self) {
  claim laws.is_lifted(old self, self)

  if not @ant.was_carried { @interrupted = ActivityOnSand.of(@activity) }
  @ant.carry_to(@ant.at)
  @came_from = @place()
  @activity = :carried
}

pub fn Forager.carry_to(edit self, place: Vec2) {
  claim identical(@ant.reckoning, old @ant.reckoning)

  @lift()
  @ant.carry_to(ground.in_grains(place))
  @stand_still()
}

pub fn Forager.set_down(edit self) {
  claim identical(@ant, old @ant)

  if @activity == :carried { @activity = usual_activity(@ant.errand) }
}

// If she ever searches again, her spiral starts from its middle.
pub fn Forager.put_back(edit self) {
  require @ant.can_be_put_back()
  claim if old @ant.errand != :home { laws.is_put_back(old self, self) }

  @ant.put_back()
  @stand_still()
  @activity = @interrupted.take() else usual_activity(@ant.errand)
  @spiral = Spiral(@wander.bearing)
}

table usual_activity(errand: Errand) -> Activity {
  :foraging        => :wandering
  :homing or :home => :returning
  :searching       => :searching
  :fainted         => :fainted
}

pub fn Forager.tick(edit self, today: Day, shade: Shade, edit food: Food, edit rng: Rng) {
  // An ant that's on the sand stays on it, and one that's indoors or in the air is left as she is.
  claim if laws.is_on_sand(old self) { laws.is_on_sand(self) }
  claim (@activity == :carried) == (old @activity == :carried)
  claim if not laws.is_on_sand(self) {
    identical(@ant, old @ant) and laws.knows_the_same(old self, self)
  }

  // On the sand she keeps all the laws.
  claim if laws.is_on_sand(self) { laws.walks(old self, self, today, shade) }
  claim @ant.was_carried == old @ant.was_carried
  claim if old @ant.errand != :home and @ant.errand == :home { laws.is_at_door(old self, today) }
  claim if @is_lost() { old @ant.heat == 176_000 }

  // She keeps a morsel that she has, and only gets one at a carcass.
  claim if old @has_morsel { @has_morsel }
  claim if @has_morsel and not old @has_morsel {
    any carcass in old food.carcasses {
      carcass.morsels > 0 and (carcass.at - @place()).length() < 8
    }
  }

  // Shade never warms her. `laws.takes_heat` covers this, but it repeats the code's rule and could
  // share a slip with it, so the spec's promise is also claimed in its own words.
  spec is_shaded = shade.cover_at(old @place()) != :open_sand
  claim if is_shaded { @ant.heat <= old @ant.heat }

  // She only comes to rest on her perch, and keeps still there until the shade moves it.
  claim if @activity == :cooling { @is_on_perch(shade) }
  claim if old @activity == :cooling and (old self).is_on_perch(shade) and is_shaded {
    laws.keeps_still(old self, self)
  }

  @came_from = @place()
  if not @is_out() and today.is_noon() { @ticks_to_wait -= 1 }
  if @activity == :carried or (not @is_out() and @ticks_to_wait >= 0) { return }

  @interrupted = none
  @reconsider(today)
  plan = @decide(today, shade)
  @has_given_up = plan is :give_up or (@has_given_up and @is_at_risk(shade))

  wish = @step_for(plan, food, edit rng)
  @ant.advance(wish, today.sun(), @cover(today, shade))
  prove laws.takes_heat(old self, self, today, shade)
  @ticks_scorched = if @ant.heat == heat.fainting { @ticks_scorched + 1 } else { 0 }
  @face_forward()
  @activity = @activity_after(plan, shade)
  if @ant.errand == :foraging and food.bite(@place()) { @take_morsel_home() }

  // The prover only finds `laws.walks` if it's led there a law at a time.
  prove laws.counts_her_step(old self, self)
  prove laws.takes_heat(old self, self, today, shade)
  prove laws.turns_back_on_time(old self, self, today)
  prove laws.goes_home(old self, self, today, shade)
  prove laws.goes_in(old self, self, today)
  prove laws.keeps_running(old self, self, today)
  prove laws.keeps_enough_in_hand(old self, self, today, shade)
  prove laws.does_not_waver(old self, self, today, shade)
}

// Whether a tick on the sand would find her hunting. Only a hunt depends on food and on chance.
pub fn Forager.would_hunt(self, today: Day) -> Bool {
  claim result == laws.hunts_in_this_tick(self, today)

  var minded = self
  minded.reconsider(today)
  minded.ant.errand == :foraging
}

// How she would be after a tick with no food about. An outlook is made of these.
pub fn Forager.after_tick_alone(self, today: Day, shade: Shade) -> Forager {
  var later = self, no_food = Food([]), unused_rng = random.new(0)
  later.tick(today, shade, edit no_food, edit unused_rng)
  later
}

// ## The parts of a tick

fn Forager.reconsider(edit self, today: Day) {
  claim (@ant.errand == :foraging) == laws.hunts_in_this_tick(old self, today)

  if not today.is_noon() or @has_morsel or @paces >= most_paces {
    @ant.head_home()
  } else if @activity == :cooling {
    @ant.forage_again(today.sun())
  }
}

// The night shades everyone, and the nest's doorway shades an ant that's laid there in a faint.
fn Forager.cover(self, today: Day, shade: Shade) -> Cover {
  offered = shade.cover_at(@place())
  is_sheltered = not today.is_noon() or (@ant.errand == :fainted and @ant.sees_nest())
  if offered == :open_sand and is_sheltered { :shadow } else { offered }
}

fn Forager.decide(self, today: Day, shade: Shade) -> Plan {
  claim if @ant.errand == :foraging { result is :hunt | :detour(_) }

  if @ant.errand == :fainted { return :lie_still }
  if @ant.errand != :foraging and @ant.sees_nest() { return :go_in }
  if @wanted_perch(shade) is some(perch) {
    return if @is_too_risky(perch, today, shade) { :give_up } else { :detour(perch) }
  }

  match @ant.errand {
    :foraging => :hunt
    :searching => :search
    else => :run_home
  }
}

// With no step to wish for, her `Ant` runs home by its sum, or lies still if it has fainted.
fn Forager.step_for(edit self, plan: Plan, food: Food, edit rng: Rng) -> Step? {
  claim identical(self, Forager { ..old self, wander: @wander, spiral: @spiral })
  claim if plan is :go_in { result == (old @ant.at).step_back() }
  claim if plan is :detour(perch) { result == (old self).step_to(perch) }
  claim (result is none) == (plan is :lie_still | :give_up | :run_home)

  match plan {
    :go_in => @ant.at.step_back()
    :detour(perch) => @step_to(perch)
    :hunt => @hunt(food, edit rng)
    :search => @spiral.next_step(@sum())
    :lie_still | :give_up | :run_home => none
  }
}

// What she's seen to be doing, once she has taken that step.
fn Forager.activity_after(self, plan: Plan, shade: Shade) -> Activity {
  match plan {
    :lie_still => :fainted
    :go_in | :give_up | :run_home => :returning
    :detour(perch) => if @has_arrived(perch, shade) { :cooling } else { :detouring }
    :hunt => :wandering
    :search => :searching
  }
}

fn Forager.hunt(edit self, food: Food, edit rng: Rng) -> Step {
  if food.smelled_from(@place()) is some(meal) { return ground.step_along(meal - @place()) }
  @wander.next_step(@heading, @sum(), edit rng)
}

fn Forager.take_morsel_home(edit self) {
  @has_morsel = true
  @wander.goal = @sum()
  @ant.head_home()
}

fn Forager.face_forward(edit self) {
  claim identical(self, Forager { ..old self, heading: @heading, paces: @paces })
  claim @paces <= old @paces + 1

  if @place() == @came_from { return }
  @heading = ground.angle_of(@place() - @came_from)
  @paces += 1
}

// ## Choosing a detour

// Once she has set out for shade, she stays until she's quite cool.
table bearable_heat(activity: Activity) -> Int {
  :detouring or :cooling => 0
  :searching             => desperate
  else                   => uncomfortable
}

fn Forager.wanted_perch(self, shade: Shade) -> Vec2? {
  claim if result is not none {
    @ant.heat > bearable_heat(@activity)
      and shade.is_within(70, @place())
      and (if @ant.errand == :homing { shade.is_within(@sum().length(), @place()) })
  }

  if @ant.heat <= bearable_heat(@activity) { return none }

  patch = try shade.seen_from(@place())
  if not @prefers_to_home(patch) { return none }
  @perch_in(patch, shade)
}

fn Forager.prefers_to_home(self, patch: Patch) -> Bool {
  // No homeward ant prefers a patch that's in sight to a home that's as near.
  spec edge = patch.steps_from(@place())
  spec is_in_sight = edge < 70 and (patch.radius == 14 or patch.radius == 32)
  claim if result and is_in_sight and @ant.errand == :homing { edge < @sum().length() }

  // From a run home, she only turns aside if even the patch's far side is as near as home.
  has_just_turned = @activity == :wandering and @ant.errand == :homing
  if @activity == :returning or has_just_turned {
    distance = (patch.at - @place()).length()
    prove if distance - 14 < 70 { distance - 14 < distance + 14 }
    prove if distance - 32 < 70 { distance - 32 < distance + 32 }
    return distance + patch.radius <= @sum().length()
  }

  // If she's on her way already, and her hunt is over, it's enough that she'll get there sooner.
  is_shade_sooner = patch.steps_from(@place()) < @sum().length() * least_gain
  prove if is_shade_sooner { patch.steps_from(@place()) < @sum().length() }
  is_shade_sooner or @ant.errand != :homing
}

fn Forager.is_at_risk(self, shade: Shade) -> Bool {
  @ant.errand == :homing and shade.cover_at(@place()) == :open_sand
}

fn Forager.is_too_risky(self, perch: Vec2, today: Day, shade: Shade) -> Bool {
  @is_at_risk(shade)
    and (@has_given_up or @forecast_after(@step_to(perch), today, shade) >= reckless)
}

// How hot she would expect to get home, if she took this step and then ran.
fn Forager.forecast_after(self, step: Step, today: Day, shade: Shade) -> Int {
  body = heat.after_step(@ant.heat, today.sun(), @cover(today, shade))
  body + @ant.reckoning.sum.plus(step).steps() * today.sun()
}

// ## Resting

// Her perch is the spot in a patch at which she rests.
fn Forager.perch_in(self, patch: Patch, shade: Shade) -> Vec2 {
  // She aims at the stalk itself until she's in its shade, since that way is all under the frond.
  if shade.covered_stalk_from(@place()) is some(stalk) { return stalk }

  // Each ant has her own side of a patch, so that they don't stand on each other.
  patch.at + direction(@wander.bearing * 7) * patch.radius * 0.65
}

fn Forager.is_on(self, perch: Vec2) -> Bool { (perch - @place()).length() < perch_radius }

fn Forager.is_on_perch(self, shade: Shade) -> Bool {
  shade.seen_from(@place()) is some(patch) and @is_on(@perch_in(patch, shade))
}

fn Forager.step_to(self, perch: Vec2) -> Step {
  if @activity == :cooling and @is_on(perch) { return grid.zero }
  ground.step_along(perch - @place())
}

// A detour ends with a short step that leaves her on her perch. That's looked for afresh, since the
// step may have brought her nearer to other shade than to the one that she `aimed_at`.
fn Forager.has_arrived(self, aimed_at: Vec2, shade: Shade) -> Bool {
  (aimed_at - @came_from).length() < 1 and @is_on_perch(shade)
}
