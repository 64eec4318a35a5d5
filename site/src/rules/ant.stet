// One ant on one outing. Other modules may wish it to step anywhere, and may carry it anywhere, but
// they can only do so through these methods. So the rules here hold whatever they do.
import ./grid { Offset, Step }
import ./heat { Cover, Heat, Sun }
import ./reckoning { Reckoning }

pub const nest = grid.zero

// An ant sees the nest from this many steps away.
const nest_sight = 10

// An ant is `searching` once its sum has run down to zero somewhere other than the nest, or it has
// seen the nest and gone toward it so far that it could no longer get back by its sum.
pub type Errand = foraging | homing | searching | fainted | home

// `at` is where the ant really is, which it has no way to know. One that has been put back no
// longer counts as carried.
pub type Ant {
  pub readonly at: Offset,
  pub readonly reckoning: Reckoning,
  pub readonly heat: Heat = 0,
  pub readonly errand: Errand = :foraging,
  pub readonly was_carried: Bool = false,
}
  // An ant that nobody has carried is right about where home is, and never searches or faints.
  claim @was_carried or (@at == @reckoning.sum and @errand is :foraging | :homing | :home)
  // Any ant can get to where it thinks home is, even if the sun turns fierce and all shade goes.
  claim if @errand is :foraging | :homing { can_get_back(@reckoning.sum, @heat) }
  // No ant goes on foraging once it has reached its limit.
  claim if @errand == :foraging { @heat < heat.limit }

// Going in at the door takes the time of a step, even for an ant that's standing on it.
fn can_get_back(sum: Offset, body: Heat) -> Bool {
  body + max(sum.steps(), 1) * heat.fiercest_sun < heat.fainting
}

pub fn Ant.new() -> Ant {
  claim result.at == nest and result.reckoning.walked.is_empty() and not result.was_carried

  Ant { at: nest, reckoning: Reckoning() }
}

pub fn Ant.sees_nest(self) -> Bool { @at.steps() <= nest_sight }

// How far it is from where it thinks it is. Only the viewer is shown this.
pub fn Ant.error(self) -> Offset {
  claim result.x == @at.x - @reckoning.sum.x and result.y == @at.y - @reckoning.sum.y
  claim if not @was_carried { result == grid.zero }

  @at.minus(@reckoning.sum)
}

// How much more heat it's willing to take.
pub fn Ant.margin(self) -> Int { heat.limit - @heat }

// The heat that it expects a straight run home to add.
pub fn Ant.return_cost(self, sun: Sun) -> Int { @reckoning.sum.steps() * sun }

spec fn is_spent(ant: Ant, sun: Sun) -> Bool {
  ant.reckoning.sum.steps() * sun >= heat.limit - ant.heat
}

// Lives through the time of one step. With no `wish`, the ant runs toward where it thinks home is.
// It also does that in place of a step from which it might not get back.
pub fn Ant.advance(edit self, wish: Step?, sun: Sun, cover: Cover) {
  // It counts exactly the step that it takes.
  claim @reckoning.walked == old @reckoning.walked + [@at.minus(old @at)]
  claim Step.of(@at.minus(old @at)) is not none
  claim @was_carried == old @was_carried

  // Walking never changes how wrong it is.
  claim @error() == (old self).error()

  // It turns back as soon as its estimated return would use up its heat margin, and no sooner.
  claim if old @errand == :foraging {
    @errand == (if is_spent(self, sun) { :homing } else { :foraging })
  }

  // Each step of a run home takes at least one off its estimate.
  claim if old @errand == :homing and wish is none {
    @reckoning.sum.steps() <= max(old @reckoning.sum.steps() - 1, 0)
  }

  // It takes the step that it wishes for, or else the one straight toward where it thinks home is.
  claim if old @errand is :foraging | :homing | :searching {
    wish == @at.minus(old @at) or @reckoning.sum == old @reckoning.sum.one_step_shorter()
  }

  // Walking never starts a hunt.
  claim if @errand == :foraging { old @errand == :foraging }

  // It only goes indoors at the real nest.
  claim if @errand == :home and old @errand != :home { @at == nest }

  // Shade never adds heat, and open sand adds just what the ant reckons on.
  claim if cover != :open_sand { @heat <= old @heat }
  claim if cover == :open_sand { @heat == min(old @heat + sun, heat.fainting) }
  claim @heat == heat.after_step(old @heat, sun, cover)

  body = heat.after_step(@heat, sun, cover)
  step = @choose_step(wish, body)
  @at = @at.plus(step)
  @reckoning.count(step)
  @heat = body
  @errand = next_errand(@errand, @at == nest, @reckoning.sum, body, sun)
}

// `body` is the heat that the ant will have after the step.
fn Ant.choose_step(self, wish: Step?, body: Heat) -> Step {
  sum = @reckoning.sum
  if @errand is :fainted | :home { return grid.zero }
  step = wish else return sum.step_back()
  is_going_in = @errand == :homing and @sees_nest() and step == @at.step_back()
  if is_going_in or @errand == :searching or can_get_back(sum.plus(step), body) { return step }
  sum.step_back()
}

fn next_errand(errand: Errand, is_at_nest: Bool, sum: Offset, body: Heat, sun: Sun) -> Errand {
  match errand {
    :foraging if body + sum.steps() * sun >= heat.limit => :homing
    :homing | :searching if is_at_nest => :home
    :homing if sum == grid.zero or not can_get_back(sum, body) => :searching
    :searching if body == heat.fainting => :fainted
    :fainted if body <= heat.limit => :searching
    else => errand
  }
}

// Ends the hunt early, as when the ant has found food.
pub fn Ant.head_home(edit self) {
  claim identical(self, Ant { ..old self, errand: @errand })

  if @errand == :foraging { @errand = :homing }
}

// Takes up the hunt again, if the ant has cooled enough to have some margin to spare.
pub fn Ant.forage_again(edit self, sun: Sun) {
  claim identical(self, Ant { ..old self, errand: @errand })
  claim if is_spent(self, sun) { @errand == old @errand }

  if @errand == :homing and @return_cost(sun) < @margin() { @errand = :foraging }
}

pub fn Ant.carry_to(edit self, place: Offset) {
  // Being carried changes where the ant is, and nothing that it knows.
  claim identical(self, Ant { ..old self, at: place, was_carried: true })

  // Rides add up.
  claim @error() == (old self).error().plus(place.minus(old @at))

  @was_carried = true
  @at = place
}

// An ant that counts as uncarried never faints, so one that's too hot for the run has to stay as it
// is.
pub fn Ant.can_be_put_back(self) -> Bool { @was_carried and can_get_back(@reckoning.sum, @heat) }

// Undoes every ride.
pub fn Ant.put_back(edit self) {
  require @can_be_put_back()
  claim @error() == grid.zero and not @was_carried

  // It keeps its sum and its heat, and only changes its errand if it was searching or had fainted.
  claim identical(@reckoning, old @reckoning) and @heat == old @heat
  claim @errand == (if old @errand is :searching | :fainted { :homing } else { old @errand })

  @at = @reckoning.sum
  @was_carried = false
  if @errand is :searching | :fainted { @errand = :homing }
}
