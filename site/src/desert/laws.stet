// What one tick may do to a forager, from how she was `before` it to how she is `after`. Only the
// claims on Forager and World read this. Its numbers are written out, so that a slip in one of the
// code's constants doesn't change them too.
import ./day { Day }
import ./forager { Forager }
import ./shade { Shade }

pub spec fn is_on_sand(worker: Forager) -> Bool { worker.activity is not :indoors | :carried }

spec fn is_in_doorway(worker: Forager) -> Bool { worker.ant.at.steps() <= 10 }

// ## Her sum

// She moves by one step at most, and adds just that step to her sum.
pub spec fn counts_her_step(before: Forager, after: Forager) -> Bool {
  step = after.ant.at.minus(before.ant.at)
  step.x * step.x + step.y * step.y <= 102 * 102
    and after.ant.reckoning.walked == before.ant.reckoning.walked + [step]
    and after.ant.reckoning.sum.x == before.ant.reckoning.sum.x + step.x
    and after.ant.reckoning.sum.y == before.ant.reckoning.sum.y + step.y
}

// She may have been moved, but nothing that she goes by has changed.
pub spec fn knows_the_same(before: Forager, after: Forager) -> Bool {
  identical(after.ant.reckoning, before.ant.reckoning)
    and after.ant.heat == before.ant.heat
    and after.ant.errand == before.ant.errand
    and after.has_morsel == before.has_morsel
    and after.paces == before.paces
}

// ## Her heat

// A stalk takes 0.038 °C off her and a shadow 0.026 °C, and otherwise the sun adds its heat. The
// night is a shadow, and so is the nest's doorway to an ant that has fainted.
pub spec fn takes_heat(before: Forager, after: Forager, today: Day, shade: Shade) -> Bool {
  offered = shade.cover_at(before.place())
  is_sheltered = not today.is_noon() or (before.ant.errand == :fainted and is_in_doorway(before))
  after.ant.heat
    == if offered == :stalk {
      max(before.ant.heat - 380, 0)
    } else if offered == :shadow or is_sheltered {
      max(before.ant.heat - 260, 0)
    } else {
      min(before.ant.heat + today.sun(), 176_000)
    }
}
