// A worker, and the choices that she makes. Her `Ant` keeps the rules, so these are only wishes.
import random { Rng }
import shading { Vec2 }
import ../rules/ant { Ant }
import ../rules/grid { Step }
import ../rules/heat { Cover }
import ./day { Day }
import ./food { Food }
import ./ground
import ./wander { Wander }

// What she's doing, as a viewer would describe it.
pub type Activity = indoors | wandering | returning

// `came_from` is where she was a tick ago, and `paces` counts her steps since she left the nest.
pub type Forager {
  pub readonly ant: Ant,
  pub readonly activity: Activity = :indoors,
  pub readonly heading: F32,
  pub readonly came_from: Vec2 = Vec2.zero(),
  pub readonly paces: Int = 0,
  pub readonly has_morsel: Bool = false,
  wander: Wander,
  ticks_to_wait: Int,
}

// She begins in the nest, and sets out with a sum of zero after her wait.
pub fn Forager.new(bearing: F32, ticks_to_wait: Int = 0) -> Forager {
  Forager { ant: Ant(), heading: bearing, wander: Wander(bearing), ticks_to_wait }
}

// With no scent trail, she can't tell her sisters of a find. But she can go back to it herself.
pub fn Forager.next_outing(self, edit rng: Rng) -> Forager {
  var rested = Forager(ground.any_angle(edit rng), rng.between(30, 150))
  if @has_morsel { rested.wander.goal = @wander.goal }
  rested
}

pub fn Forager.place(self) -> Vec2 { ground.in_steps(@ant.at) }

// Where she thinks she is.
pub fn Forager.sum(self) -> Vec2 { ground.in_steps(@ant.reckoning.sum) }

pub fn Forager.is_out(self) -> Bool { @activity != :indoors }

pub fn Forager.tick(edit self, today: Day, edit food: Food, edit rng: Rng) {
  @came_from = @place()
  if not @is_out() {
    if today.is_noon() { @ticks_to_wait -= 1 }
    if @ticks_to_wait >= 0 { return }
  }

  if not today.is_noon() { @ant.head_home() }
  cover: Cover = if today.is_noon() { :open_sand } else { :shadow }
  (activity, wish) = @decide(food, edit rng)
  @activity = activity
  @ant.advance(wish, today.sun(), cover)
  @face_forward()
  if @ant.errand == :foraging and food.bite(@place()) { @take_morsel_home() }
}

fn Forager.decide(edit self, food: Food, edit rng: Rng) -> (Activity, Step?) {
  if @ant.errand == :foraging { return (:wandering, @hunt(food, edit rng)) }
  (:returning, none)
}

fn Forager.hunt(edit self, food: Food, edit rng: Rng) -> Step {
  if food.smelled_from(@place()) is some(meal) { return ground.step_along(meal - @place()) }
  @wander.next_step(@heading, @sum(), edit rng)
}

fn Forager.take_morsel_home(edit self) {
  @has_morsel = true
  @wander.goal = @sum()
  @ant.head_home()
}

fn Forager.face_forward(edit self) {
  if @place() == @came_from { return }
  @heading = ground.angle_of(@place() - @came_from)
  @paces += 1
}
