// What will become of a carried ant if the viewer does nothing more. It's found by letting a copy
// of her live on, by the same tick that she will. It's only for the viewer, and no ant goes by it.
import shading { Vec2 }
import ./day { Day, ticks_per_second }
import ./forager { Forager }
import ./shade { Shade }
import ./world { World }

pub const minutes_ahead = 2
const ticks_ahead = minutes_ahead * 60 * ticks_per_second

// As a rule of thumb, her search finds the nest if she's out by no more than this.
pub const searchable_steps = 60

pub type Fate = home | faints | lost | still_out

// `way` is where she is now, and then where each tick leaves her until her fate comes. `worker` and
// `today` are the copy of her and the clock, as they are at its end.
pub type Course {
  pub readonly fate: Fate = :still_out,
  pub readonly way: List<Vec2>,
  worker: Forager,
  today: Day,
}

// A hunt can't be foreseen, so if one comes first there's only the rule of thumb.
pub type Outlook = foreseen(Course) | likely_home | likely_faint

pub fn of(world: World, id: Int) -> Outlook? {
  spec her = world.foragers[id]
  claim (result is none) == (not her.is_out() or not her.ant.was_carried or world.wind?.rider == id)

  // A hunter is never promised a time, and the rule of thumb turns at 60 steps.
  claim if her.ant.errand == :foraging and world.day.is_noon() { result is not some(:foreseen(_)) }
  spec east = her.ant.at.x - her.ant.reckoning.sum.x
  spec south = her.ant.at.y - her.ant.reckoning.sum.y
  claim if result is some(:likely_home) { east * east + south * south <= 6000 * 6000 }
  claim if result is some(:likely_faint) { east * east + south * south > 6000 * 6000 }

  worker = world.foragers[id]
  if not worker.ant.was_carried or world.wind?.rider == id { return none }

  // A hunter that's held past dusk will go home as soon as she's let go.
  if worker.ant.errand != :foraging or not world.day.is_noon() {
    var course = Course { way: [worker.place()], worker, today: world.day }
    course.worker.set_down()
    if course.extend(world.shade) { return :foreseen(course) }
  }

  if worker.ant.error().steps() <= searchable_steps { :likely_home } else { :likely_faint }
}

// Brings her outlook up to date after `ticks` in which the viewer has done nothing. Two minutes of
// her life are too slow to work out at every frame, so this keeps what's left of her course.
pub fn renew(edit kept: Outlook?, world: World, id: Int, ticks: Int) {
  if edit kept is some(:foreseen(course)) and world.in_hand != id and ticks < course.ticks() {
    course.way.remove_range(0, ticks)
    if course.extend(world.shade) { return }
  }

  kept = of(world, id)
}

// Goes on to her fate or to the two minutes' end, and returns false if she would hunt first. No
// whirlwind takes a carried ant, and she pays no heed to her sisters, so she can be taken alone.
fn Course.extend(edit self, shade: Shade) -> Bool {
  while @fate == :still_out and @ticks() < ticks_ahead {
    @today.advance()
    if @worker.would_hunt(@today) { return false }

    had_fainted = @worker.ant.errand == :fainted
    @worker = @worker.after_tick_alone(@today, shade)
    @way.push(@worker.place())
    @fate = fate_of(@worker, had_fainted)
  }

  true
}

fn fate_of(worker: Forager, had_fainted: Bool) -> Fate {
  if worker.ant.errand == :home { return :home }
  if worker.is_lost() { return :lost }
  if worker.ant.errand == :fainted and not had_fainted { :faints } else { :still_out }
}

pub fn Course.ticks(self) -> Int { @way.size - 1 }

pub fn Course.seconds(self) -> Int {
  claim (result - 1) * 30 < @ticks() <= result * 30

  @ticks().ceil_div(ticks_per_second)
}

// Of the ants that need shade, this is the one with least time left. While the page is paused, one
// that has just been shaded still counts, but she has more time than any that's going to be lost.
pub fn most_urgent(world: World) -> Int? {
  claim (result is none) == every worker in world.foragers { worker.ant.heat < 176_000 }
  claim if result is some(id) { world.foragers[id].ant.heat == 176_000 }

  var needy = List<Int>()
  for id, worker in world.foragers {
    if worker.needs_shade() { needy.push(id) }
  }

  needy.min_by(id => {
    worker = world.foragers[id]
    will_be_lost = of(world, id) is some(:foreseen(course)) and course.fate == :lost
    (not will_be_lost, worker.ticks_left(), worker.number)
  })
}
