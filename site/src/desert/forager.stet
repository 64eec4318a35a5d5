// A worker, and the choices that she makes. Her `Ant` keeps the rules, so these are only wishes.
import random { Rng }
import shading { Vec2, direction }
import ../rules/ant { Ant }
import ../rules/grid { Step }
import ../rules/heat { Cover }
import ./day { Day }
import ./food { Food }
import ./ground
import ./shade { Shade }
import ./wander { Wander }

// She looks for shade from 39 °C. That's before a run straight out would have to turn back.
const uncomfortable = 30_000

// With enough shade she could hunt for ever, so she gives up after this many steps.
const most_paces = 1200

// What she's doing, as a viewer would describe it.
pub type Activity = indoors | wandering | returning | detouring | cooling

// `came_from` is where she was a tick ago, and `paces` counts her steps since she left the nest.
pub type Forager {
  pub readonly ant: Ant,
  pub readonly activity: Activity = :indoors,
  pub readonly heading: F32,
  pub readonly came_from: Vec2 = Vec2.zero(),
  pub readonly paces: Int = 0,
  pub readonly has_morsel: Bool = false,
  wander: Wander,
  ticks_to_wait: Int,
}

// She begins in the nest, and sets out with a sum of zero after her wait.
pub fn Forager.new(bearing: F32, ticks_to_wait: Int = 0) -> Forager {
  Forager { ant: Ant(), heading: bearing, wander: Wander(bearing), ticks_to_wait }
}

// With no scent trail, she can't tell her sisters of a find. But she can go back to it herself.
pub fn Forager.next_outing(self, edit rng: Rng) -> Forager {
  var rested = Forager(ground.any_angle(edit rng), rng.between(30, 150))
  if @has_morsel { rested.wander.goal = @wander.goal }
  rested
}

pub fn Forager.place(self) -> Vec2 { ground.in_steps(@ant.at) }

// Where she thinks she is.
pub fn Forager.sum(self) -> Vec2 { ground.in_steps(@ant.reckoning.sum) }

pub fn Forager.is_out(self) -> Bool { @activity != :indoors }

pub fn Forager.tick(edit self, today: Day, shade: Shade, edit food: Food, edit rng: Rng) {
  @came_from = @place()
  if not @is_out() {
    if today.is_noon() { @ticks_to_wait -= 1 }
    if @ticks_to_wait >= 0 { return }
  }

  if today.is_noon() and not @has_morsel and @paces < most_paces {
    if @activity == :cooling { @ant.forage_again(today.sun()) }
  } else {
    @ant.head_home()
  }

  cover: Cover = if today.is_noon() { shade.cover_at(@place()) } else { :shadow }
  (activity, wish) = @decide(shade, food, edit rng)
  @activity = activity
  @ant.advance(wish, today.sun(), cover)
  @face_forward()
  if @ant.errand == :foraging and food.bite(@place()) { @take_morsel_home() }
}

fn Forager.decide(edit self, shade: Shade, food: Food, edit rng: Rng) -> (Activity, Step?) {
  if @wanted_perch(shade) is some(perch) {
    way = perch - @place()
    return (if way.length() < 1 { :cooling } else { :detouring }, ground.step_along(way))
  }

  if @ant.errand == :foraging { return (:wandering, @hunt(food, edit rng)) }
  (:returning, none)
}

// Where she'd like to stand and cool off. Once she has set out for shade, she stays until she's
// cool.
fn Forager.wanted_perch(self, shade: Shade) -> Vec2? {
  is_committed = @activity is :detouring | :cooling
  if @ant.heat <= (if is_committed { 0 } else { uncomfortable }) { return none }

  patch = try shade.seen_from(@place())
  is_home_nearer = @ant.errand == :homing and @sum().length() < (patch.at - @place()).length()
  if is_home_nearer { return none }

  // Each ant has her own side of a patch, so that they don't stand on each other.
  patch.at + direction(@wander.bearing * 7) * patch.radius * 0.65
}

fn Forager.hunt(edit self, food: Food, edit rng: Rng) -> Step {
  if food.smelled_from(@place()) is some(meal) { return ground.step_along(meal - @place()) }
  @wander.next_step(@heading, @sum(), edit rng)
}

fn Forager.take_morsel_home(edit self) {
  @has_morsel = true
  @wander.goal = @sum()
  @ant.head_home()
}

fn Forager.face_forward(edit self) {
  if @place() == @came_from { return }
  @heading = ground.angle_of(@place() - @came_from)
  @paces += 1
}
