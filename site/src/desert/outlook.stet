// What will become of a carried ant if the viewer does nothing more. It's found by letting a copy
// of her live on, by the same tick that she will. It's only for the viewer, and no ant goes by it.
import random
import shading { Vec2 }
import ./day { Day, ticks_per_second }
import ./food { Food }
import ./forager { Forager }
import ./shade { Shade }
import ./world { World }

pub const minutes_ahead = 2
const ticks_ahead = minutes_ahead * 60 * ticks_per_second

// As a rule of thumb, her search finds the nest if she's out by no more than this.
pub const searchable_steps = 60

pub type Fate = home | faints | lost | still_out

// Her fate comes in `ticks`. `way` is where she is now, and then where each of them leaves her.
pub data Course { fate: Fate, ticks: Int, way: List<Vec2> }

// A hunt can't be foreseen, so if one comes first there's only the rule of thumb.
pub type Outlook = foreseen(Course) | likely_home | likely_faint

pub fn of(world: World, id: Int) -> Outlook? {
  if not world.foragers[id].ant.was_carried or world.wind?.rider == id { return none }

  worker = world.foragers[id]
  if foresee(worker, world.day, world.shade) is some(course) { return :foreseen(course) }
  if worker.ant.error().steps() <= searchable_steps { :likely_home } else { :likely_faint }
}

// No whirlwind takes an ant twice, and she pays no heed to her sisters, so she can be taken alone.
fn foresee(as_she_is: Forager, now: Day, shade: Shade) -> Course? {
  var worker = as_she_is, today = now
  worker.set_down()

  // A hunter that's held past dusk will go home as soon as she's let go.
  if worker.ant.errand == :foraging and today.is_noon() { return none }

  var way: List<Vec2> = [worker.place()], no_food = Food([]), unused_rng = random.new(0)
  for ticks in 1..=ticks_ahead {
    today.advance()
    if worker.would_hunt(today) { return none }

    had_fainted = worker.ant.errand == :fainted
    worker.tick(today, shade, edit no_food, edit unused_rng)
    way.push(worker.place())
    if fate_of(worker, had_fainted) is some(fate) { return Course { fate, ticks, way } }
  }

  Course { fate: :still_out, ticks: ticks_ahead, way }
}

fn fate_of(worker: Forager, had_fainted: Bool) -> Fate? {
  if worker.ant.errand == :home { return :home }
  if worker.has_perished() { return :lost }
  if worker.ant.errand == :fainted and not had_fainted { return :faints }
  none
}

pub fn Course.seconds(self) -> Int { @ticks.ceil_div(ticks_per_second) }
