// What the card does when an ant is lost to the heat.
import shading { direction, vec2 }
import test_tabs { becomes_true, css, wait }
import ../desert/staging { forager_44, hopeless_spot }
import ../looking { Visit, lost_card, searching, visit_at_her_faint }
import ../rules/heat

with test_tabs

test "the card says that she's lost from the moment that the tally does, and until the next dawn" {
  set_time_limit(720s)
  var visit = visit_at_her_faint()
  while visit.twin.tally.lost == 0 {
    expect not visit.tab.is_visible("Lost to the heat")
    visit.skip_frame_in_both()
  }

  expect visit.tab.is_visible("1 ant lost to the heat") and visit.card() == lost_card

  // By now her replacement is out.
  expect becomes_true(20s, () => visit.tab.is_visible("11:57:07"))
  expect visit.card() == lost_card
  expect visit.tab.count(css("aside :is(dl, .gauge, small)")) == 0

  visit.tab.click("Hurry")
  for phase in ["Night", "Dawn"] {
    expect becomes_true(3m, () => visit.tab.is_visible(phase))
    expect visit.card() == lost_card
  }

  // No ant is out yet.
  visit.tab.click("Follow the next ant")
  expect visit.card() == lost_card
  expect becomes_true(10s, () => visit.tab.is_visible("Looking for food"))
  expect visit.tab.count(css("dd")) == 5
}

test "nothing on the sand is marked for a lost ant, or for the one that takes her place" {
  set_time_limit(720s)
  var visit = visit_at_her_faint()
  fell_at = visit.twin.foragers[forager_44].place()
  while visit.twin.day.clock() != "11:57:07" { visit.skip_frame_in_both() }
  visit.tab.click("Pause")

  // These take in her ring, the ruler's far end, the red circle and her track.
  new = visit.twin.foragers[forager_44]
  reach = F32(new.ant.margin()) / F32(visit.twin.day.sun())
  track = visit.twin.tracks.marks.filter(mark => mark.walker == forager_44).map(mark => mark.from)
  places =
    [fell_at, new.place() + vec2(6, 0), vec2(0, 0), direction(2.8) * min(reach, 300)] + track[..6]
  (_, colors) = visit.appearance(places)

  visit.tab.click("Stop following")
  expect visit.tab.count(css("aside")) == 0
  expect visit.appearance(places).1 == colors

  visit.follow(forager_44)
  expect visit.tab.is_visible("Looking for food")
  expect visit.appearance(places).1 != colors
}

test "Forager 44's replacement is Forager 45, and is followed in her turn" {
  set_time_limit(720s)
  var visit = Visit()
  visit.carry_in_both(1, vec2(-196, 120))
  visit.carry_in_both(forager_44, hopeless_spot)
  visit.skip_in_both_until(world => world.tally.lost == 2 and world.foragers[1].is_out())

  var names = List<Text>()
  for _ in 0..visit.twin.foragers.count(worker => worker.is_out()) {
    visit.tab.press("n")
    names.extend(visit.tab.texts(css("aside h2")))
  }

  expect names[..3] == ["Forager 1", "Forager 46", "Forager 3"] and names.last() == "Forager 45"
}

test "the loss of an ant that's no longer followed leaves the card alone" {
  set_time_limit(720s)
  var visit = visit_at_her_faint()
  other = visit.twin.next_one_out(forager_44) else panic("no other ant is out")
  visit.tab.click("Follow the next ant")
  while visit.twin.tally.lost == 0 { visit.skip_frame_in_both() }
  expect visit.tab.is_visible("1 ant lost to the heat")
  expect visit.tab.is_visible("Forager {other + 1}") and visit.tab.count(css("dd")) == 5
}

test "an ant that's shaded in her faint comes round, and her card never says that she's lost" {
  set_time_limit(720s)
  var visit = visit_at_her_faint()
  while visit.twin.day.clock() != "11:56:32" { visit.skip_frame_in_both() }
  visit.tab.click("Shade")
  visit.cast_shade_in_both(visit.twin.foragers[forager_44].place())

  var has_come_round = false
  while visit.twin.day.clock() != "11:57:15" {
    visit.skip_frame_in_both()
    expect visit.tab.is_visible("Forager 44") and not visit.tab.is_visible("Lost to the heat")
    if visit.tab.is_visible(searching) { has_come_round = true }
  }

  expect has_come_round
}

// The twin tells of a death by its own means: an ant that lay at 53.6 °C is suddenly indoors.
test "whoever is followed and whoever is lost, the card only ever shows the ant that was chosen" {
  set_time_limit(720s)
  var visit = Visit()
  for id in [1, forager_44] { visit.carry_in_both(id, vec2(F32(id) * 4 - 200, 120)) }
  visit.tab.click("Hurry")

  // Forager 2 is lost after Forager 44, and Forager 6 goes in and out of the nest unharmed.
  chosen = each(1, 5, forager_44)
  visit.follow(chosen)
  var is_lost = false, losses = 0, number = chosen + 1
  while visit.twin.day.clock() < "11:58:45" {
    wait(200ms)
    for _ in 0..24 {
      was_scorched = visit.twin.foragers[chosen].ant.heat == 176_000
      visit.twin.tick()
      if was_scorched and not visit.twin.foragers[chosen].is_out() {
        (is_lost, losses) = (true, losses + 1)
      }
    }

    worker = visit.twin.foragers[chosen]
    if not is_lost {
      expect visit.card().starts_with("Forager {number}: ")
      expect visit.card().contains(": {heat.celsius(worker.ant.heat).to_fixed(1)} °C: ")
      continue
    }

    expect visit.card() == "Forager {number}: Lost to the heat"

    // Taking hold of her replacement follows that one, who's then lost in her turn.
    if losses == 1 and worker.paces > 60 {
      visit.carry_in_both(chosen, hopeless_spot + worker.sum())
      expect worker.number > 44
      (is_lost, number) = (false, worker.number)
    }
  }

  expect visit.twin.tally.lost >= 2 and losses == (if chosen == 5 { 0 } else { 2 })
}
