// What one tick may do to a forager, from how she was `before` it to how she is `after`. Only the
// claims on Forager and World read this. Its numbers are written out, so that a slip in one of the
// code's constants doesn't change them too.
import ./day { Day }
import ./forager { Forager }
import ./shade { Shade }

pub spec fn is_on_sand(worker: Forager) -> Bool { worker.activity is not :indoors | :carried }

spec fn is_in_doorway(worker: Forager) -> Bool { worker.ant.at.steps() <= 10 }

// A stalk takes 0.038 °C off her and a shadow 0.026 °C, and otherwise the sun adds its heat. The
// night is a shadow, and so is the nest's doorway to an ant that has fainted.
pub spec fn takes_heat(before: Forager, after: Forager, today: Day, shade: Shade) -> Bool {
  offered = shade.cover_at(before.place())
  is_sheltered = not today.is_noon() or (before.ant.errand == :fainted and is_in_doorway(before))
  after.ant.heat
    == if offered == :stalk {
      max(before.ant.heat - 380, 0)
    } else if offered == :shadow or is_sheltered {
      max(before.ant.heat - 260, 0)
    } else {
      min(before.ant.heat + today.sun(), 176_000)
    }
}
