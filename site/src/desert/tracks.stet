// The lines that the ants have walked. They're only for the viewer, and no ant can sense them.
import shading { Vec2 }
import ./day { ticks_per_second }
import ./forager { Activity, Forager }

// Steps are joined into marks of about this length, so that there are fewer to draw.
const mark_steps = 3.9

// `age` is in ticks.
pub data Mark { from: Vec2, to: Vec2, activity: Activity, walker: u8, age: i32 = 0 }

// `growing` has the mark that each forager is making now.
pub type Tracks { pub readonly marks: List<Mark> = [], growing: Map<u8, Mark> = Map() }

pub fn Tracks.new() -> Tracks { Tracks {} }

table seconds_to_fade(activity: Activity) -> F32 {
  :returning or :detouring => 14
  :searching               => 50
  else                     => 22
}

// This falls from 1 to 0 as the wind wears the mark away.
pub fn Mark.freshness(self) -> F32 {
  1 - F32(@age) / (seconds_to_fade(@activity) * ticks_per_second)
}

pub fn Tracks.record(edit self, walker: u8, worker: Forager) {
  step = Mark { from: worker.came_from, to: worker.place(), activity: worker.activity, walker }
  if step.from == step.to { return }

  edit mark = @growing.get_or_insert(walker, Mark { ..step, to: step.from })
  goes_on = mark.to == step.from and mark.activity == step.activity
  if goes_on and (mark.to - mark.from).length() < mark_steps {
    mark.to = step.to
  } else {
    if mark.to == step.from { @marks.push(mark) }
    mark = step
  }
}

pub fn Tracks.fade(edit self) {
  for edit mark in @marks { mark.age += 1 }
  @marks.retain(mark => mark.freshness() > 0)
}
