// What one tick may do to a forager, from how she was `before` it to how she is `after`. Only the
// claims on Forager and World read this. Its numbers are written out, so that a slip in one of the
// code's constants doesn't change them too.
//
// A place is in grains, with 100 to a step. A heat is in ten-thousandths of a degree above 36 °C,
// so 30,000 is 39 °C, 70,000 is 43 °C, 95,000 is 45.5 °C and 176,000 is 53.6 °C. The fiercest sun
// adds 160 in a tick.
import ../rules/grid { Offset }
import ./day { Day }
import ./forager { Forager }
import ./shade { Shade }

pub spec fn is_on_sand(worker: Forager) -> Bool { worker.activity is not :indoors | :carried }

spec fn is_in_doorway(worker: Forager) -> Bool { worker.ant.at.steps() <= 10 }

// ## Her sum

// She moves by one step at most, and adds just that step to her sum.
pub spec fn counts_her_step(before: Forager, after: Forager) -> Bool {
  step = after.ant.at.minus(before.ant.at)
  step.x * step.x + step.y * step.y <= 102 * 102
    and after.ant.reckoning.walked == before.ant.reckoning.walked + [step]
    and after.ant.reckoning.sum.x == before.ant.reckoning.sum.x + step.x
    and after.ant.reckoning.sum.y == before.ant.reckoning.sum.y + step.y
}

// She may have been moved, but nothing that she goes by has changed.
pub spec fn knows_the_same(before: Forager, after: Forager) -> Bool {
  identical(after.ant.reckoning, before.ant.reckoning)
    and after.number == before.number
    and after.ant.heat == before.ant.heat
    and after.ant.errand == before.ant.errand
    and after.has_morsel == before.has_morsel
    and after.has_given_up == before.has_given_up
    and after.paces == before.paces
    and after.is_lost() == before.is_lost()
}

// She's in the air now, just above where she stood.
pub spec fn is_lifted(before: Forager, after: Forager) -> Bool {
  knows_the_same(before, after)
    and after.ant.at == before.ant.at
    and after.ant.was_carried
    and after.activity == :carried
}

// She's on the sand, just where she thinks she is, and counts as uncarried. She knows the same,
// except that her search or her faint is over.
pub spec fn is_put_back(before: Forager, after: Forager) -> Bool {
  is_on_sand(after)
    and after.ant.at == before.ant.reckoning.sum
    and not after.ant.was_carried
    and identical(after.ant.reckoning, before.ant.reckoning)
    and after.number == before.number
    and after.ant.heat == before.ant.heat
    and after.ant.errand == (if before.ant.errand == :foraging { :foraging } else { :homing })
    and after.has_morsel == before.has_morsel
    and after.has_given_up == before.has_given_up
    and after.paces == before.paces
}

// ## Her heat

// A stalk takes 0.038 °C off her and a shadow 0.026 °C, and otherwise the sun adds its heat. The
// night is a shadow, and so is the nest's doorway to an ant that has fainted.
pub spec fn takes_heat(before: Forager, after: Forager, today: Day, shade: Shade) -> Bool {
  offered = shade.cover_at(before.place())
  is_sheltered = not today.is_noon() or (before.ant.errand == :fainted and is_in_doorway(before))
  after.ant.heat
    == if offered == :stalk {
      max(before.ant.heat - 380, 0)
    } else if offered == :shadow or is_sheltered {
      max(before.ant.heat - 260, 0)
    } else {
      min(before.ant.heat + today.sun(), 176_000)
    }
}

// ## Turning back

spec fn has_margin_to_spare(worker: Forager, today: Day) -> Bool {
  worker.ant.heat + worker.ant.reckoning.sum.steps() * today.sun() < 70_000
}

// These are the only things but heat that end a hunt.
spec fn is_called_home(worker: Forager, today: Day) -> Bool {
  not today.is_noon() or worker.has_morsel or worker.paces >= 1200
}

// An ant that has turned back takes up the hunt again only by cooling off in the shade.
pub spec fn hunts_in_this_tick(before: Forager, today: Day) -> Bool {
  not is_called_home(before, today) and match before.ant.errand {
    :foraging => true
    :homing => before.activity == :cooling and has_margin_to_spare(before, today)
    else => false
  }
}

// She hunts on just as long as she has margin to spare and no other reason to stop, whether or not
// she has ever been carried.
pub spec fn turns_back_on_time(before: Forager, after: Forager, today: Day) -> Bool {
  hunts = hunts_in_this_tick(before, today)
  (after.ant.errand == :foraging)
      == (hunts and has_margin_to_spare(after, today) and not after.has_morsel)
    and (if hunts { after.ant.errand is :foraging | :homing })
    and (if hunts {
      after.activity is :wandering | :detouring | :cooling | :carried
    })
    and after.paces <= before.paces + 1
}

// She has run one step along the straight line to where she thinks home is, or else to the real
// nest, which she can see from its doorway.
spec fn runs_straight(before: Forager, after: Forager) -> Bool {
  (sum, at) = (before.ant.reckoning.sum, before.ant.at)
  after.ant.reckoning.sum == sum.one_step_shorter()
    or (is_in_doorway(before) and after.ant.at == at.one_step_shorter())
}

spec fn is_a_step_nearer(before: Offset, after: Offset) -> Bool {
  after.steps() <= max(before.steps() - 1, 0)
}

// She's at 39 °C or was already making for shade, and some is in sight. If her hunt is over, some
// is also nearer than she thinks home is.
spec fn may_detour(before: Forager, today: Day, shade: Shade) -> Bool {
  is_hot = before.ant.heat > (if before.activity is :detouring | :cooling { 0 } else { 30_000 })
  is_hot
    and shade.is_within(70, before.place())
    and (if is_homeward(before, today) { shade.is_within(before.sum().length(), before.place()) })
}

spec fn is_homeward(before: Forager, today: Day) -> Bool {
  before.ant.errand is :foraging | :homing and not hunts_in_this_tick(before, today)
}

// Once her hunt is over, nothing but shade keeps her from running home, and each step of that run
// brings her a step nearer.
pub spec fn goes_home(before: Forager, after: Forager, today: Day, shade: Shade) -> Bool {
  if after.activity is :detouring | :cooling { return may_detour(before, today, shade) }
  if not is_homeward(before, today) { return true }

  after.activity is :returning | :carried
    and runs_straight(before, after)
    and (is_a_step_nearer(before.ant.reckoning.sum, after.ant.reckoning.sum)
      or (is_in_doorway(before) and is_a_step_nearer(before.ant.at, after.ant.at)))
}

// Whatever her sum says, a homeward or searching ant makes straight for the nest once she sees it.
pub spec fn goes_in(before: Forager, after: Forager, today: Day) -> Bool {
  wants_nest = is_homeward(before, today) or before.ant.errand == :searching
  if not wants_nest or not is_in_doorway(before) { return true }

  after.ant.at == before.ant.at.one_step_shorter()
    and (after.ant.errand == :home) == (after.ant.at == grid.zero)
}

// Her run goes on until she's at the real nest, or her sum is zero somewhere else. In the doorway
// she also counts as searching if going by her sum could now make her faint.
pub spec fn keeps_running(before: Forager, after: Forager, today: Day) -> Bool {
  if not is_homeward(before, today) { return true }
  if after.ant.at == grid.zero { return after.ant.errand == :home }
  sum = after.ant.reckoning.sum
  must_search =
    sum == grid.zero or (is_in_doorway(before) and after.ant.heat + sum.steps() * 160 >= 176_000)
  after.ant.errand == (if must_search { :searching } else { :homing })
}

// ## Gambling on shade

// The card's "Body" plus "Return adds".
spec fn forecast(worker: Forager, today: Day) -> Int {
  worker.ant.heat + worker.ant.reckoning.sum.steps() * today.sun()
}

spec fn is_in_the_open(worker: Forager, shade: Shade) -> Bool {
  shade.cover_at(worker.place()) == :open_sand
}

// Whatever a homeward ant does on open sand, it doesn't raise her forecast to 45.5 °C. If she has
// been carried, her last steps to the real nest are exempt, since they may lengthen her sum.
pub spec fn keeps_enough_in_hand(
  before: Forager,
  after: Forager,
  today: Day,
  shade: Shade,
) -> Bool {
  if not is_homeward(before, today) or not is_in_the_open(before, shade) { return true }
  if after.activity is :detouring | :cooling { return forecast(after, today) < 95_000 }
  if before.ant.was_carried and is_in_doorway(before) { return true }

  // A tick on the sand adds its heat even if her sum is zero already.
  forecast(after, today) <= max(forecast(before, today), before.ant.heat + today.sun())
}

// Once she has given up on a detour she only runs home, until she has been in shade or searches.
pub spec fn does_not_waver(before: Forager, after: Forager, today: Day, shade: Shade) -> Bool {
  if not is_homeward(before, today) or not is_in_the_open(before, shade) {
    return not after.has_given_up
  }

  (if before.has_given_up { after.has_given_up })
    and (if after.has_given_up { after.activity is :returning | :carried })
}

// ## Resting

// For as long as she wants shade, she rests on just as she was.
pub spec fn keeps_still(before: Forager, after: Forager) -> Bool {
  if after.activity is not :detouring | :cooling { return true }

  after.activity == :cooling
    and after.ant.at == before.ant.at
    and identical(after.heading, before.heading)
    and after.ant.reckoning.sum == before.ant.reckoning.sum
    and after.paces == before.paces
}

// ## A whole tick

// She may end the step in the air, if a whirlwind takes her just after it.
pub spec fn walks(before: Forager, after: Forager, today: Day, shade: Shade) -> Bool {
  opaque

  after.activity != :indoors
    and after.number == before.number
    and counts_her_step(before, after)
    and takes_heat(before, after, today, shade)
    and turns_back_on_time(before, after, today)
    and goes_home(before, after, today, shade)
    and goes_in(before, after, today)
    and keeps_running(before, after, today)
    and keeps_enough_in_hand(before, after, today, shade)
    and does_not_waver(before, after, today, shade)
}

// She's in the nest, cool, with nothing in her sum or her jaws.
pub spec fn is_fresh(worker: Forager) -> Bool {
  worker.activity == :indoors
    and worker.ant.at == grid.zero
    and worker.ant.reckoning.walked.is_empty()
    and worker.ant.heat == 0
    and worker.ant.errand == :foraging
    and not worker.ant.was_carried
    and not worker.has_morsel
    and worker.paces == 0
}

// Her hunt is over, and she's within a step of the real nest.
pub spec fn is_at_door(before: Forager, today: Day) -> Bool {
  (x, y) = (before.ant.at.x, before.ant.at.y)
  x * x + y * y <= 102 * 102 and not hunts_in_this_tick(before, today)
}

// This is all that can become of an ant that neither the hand nor a whirlwind had.
pub spec fn lives_a_tick(before: Forager, after: Forager, today: Day, shade: Shade) -> Bool {
  if after.is_out() { return walks(before, after, today, shade) }

  // The ant that's indoors is the same one only if she was there already, or has just walked in.
  // Otherwise she's a newcomer, in place of one that lay in a faint.
  is_fresh(after)
    and if after.number == before.number {
      not before.is_out() or is_at_door(before, today)
    } else {
      after.number > before.number and before.ant.heat == 176_000
    }
}

// ## The colony

// How an ant stands once the ants have moved, and before the whirlwind has.
pub spec fn has_moved(
  before: Forager,
  after: Forager,
  is_held: Bool,
  today: Day,
  shade: Shade,
) -> Bool {
  if is_held or before.activity == :carried {
    return knows_the_same(before, after)
      and identical(after.ant, before.ant)
      and after.activity == before.activity
  }

  lives_a_tick(before, after, today, shade)
    and after.activity != :carried
    and (if after.is_out() { after.ant.was_carried == before.ant.was_carried })
}

// Unless she's hunting, she does just what a copy of her would do alone, whatever food, chance and
// her sisters do. So she goes in, or is lost, just when the copy would.
pub spec fn goes_as_foreseen(before: Forager, after: Forager, today: Day, shade: Shade) -> Bool {
  if not is_on_sand(before) or hunts_in_this_tick(before, today) { return true }

  alone = before.after_tick_alone(today, shade)
  if alone.ant.errand == :home { return not after.is_out() and after.number == before.number }
  if alone.is_lost() { return after.number != before.number }
  identical(after, alone)
}

// The newcomers have just the numbers after `last_before`, up to `last`.
pub spec fn are_numbered_on(
  before: [Forager],
  after: [Forager],
  last_before: Int,
  last: Int,
) -> Bool {
  last >= last_before
    and (every id, worker in after {
      worker.number == before[id].number or worker.number > last_before
    })
    and every number in last_before + 1..=last {
      any worker in after { worker.number == number }
    }
}
