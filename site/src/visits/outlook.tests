// What the viewer is shown of a carry: her error, and what will become of her.
import shading { Vec2, vec2 }
import test_tabs { css }
import ../desert/staging { forager_44, hopeless_spot }
import ../looking { Visit, is_magenta, lost_card, visit_paused_at_her_turn }

with test_tabs

// ## Her error

test "the card says how far she has been carried on this outing, and a tap isn't a carry" {
  set_time_limit(180s)
  var visit = Visit(width: 1280, height: 800)
  visit.tap(visit.twin.foragers[forager_44].place())
  expect visit.error_rows().is_empty()

  visit.carry_in_both(forager_44, hopeless_spot)
  expect visit.tab.texts(css("dd"))[0] == "85 east, 53 south"
  expect visit.error_rows() == ["Carried", "155 west, 67 south", "So she's out by", "169 steps"]

  // A second ride undoes most of the first, so she finds the nest.
  visit.carry_in_both(forager_44, vec2(90, 48))
  expect visit.error_rows() == ["Carried", "5 east, 5 north", "So she's out by", "8 steps"]
  visit.skip_in_both_until(world => not world.foragers[forager_44].is_out())
  expect visit.tab.is_visible("Resting in the nest") and visit.error_rows().is_empty()
  visit.skip_in_both_until(world => world.foragers[forager_44].is_out())
  expect visit.tab.is_visible("Looking for food") and visit.error_rows().is_empty()
}

test "an ant that's dragged due south and back to just where she was is out by 0 steps" {
  set_time_limit(180s)
  visit = Visit(width: 1280, height: 800)
  visit.tab.click("Pause")
  start = visit.twin.foragers[forager_44].place()
  visit.point_at(start)
  visit.tab.pointer_down()
  for (south, words) in [
    (F32(60), ["60 steps", "Likely to find the nest"]),
    (F32(61), ["61 steps", "Likely to faint without shade"]),
    (F32(0), ["0 steps", "Likely to find the nest"]),
  ] {
    visit.point_at(start + vec2(0, south))
    expect [visit.error_rows()[3], visit.outlook()] == words
  }
}

// ## Her outlook

test "the card tells a far-carried ant's outlook from the drag until she's lost" {
  set_time_limit(360s)
  var visit = Visit(width: 1280, height: 800)
  expect visit.outlook() == ""
  visit.carry_in_both(forager_44, hopeless_spot)
  expect visit.outlook() == "Likely to faint without shade"

  visit.skip_in_both_to_her_turn()
  expect visit.tab.is_visible("11:55:38") and visit.outlook() == "Faints in 38 s"
  for _ in 0..2 {
    visit.tab.click("Hurry")
    expect visit.outlook() == "Faints in 38 s"
  }

  visit.skip_in_both_until(world => world.foragers[forager_44].ant.errand == :fainted)
  expect visit.tab.is_visible("11:56:15") and visit.outlook() == "Lost in 40 s"

  visit.skip_in_both_until(world => world.day.clock() == "11:56:32")
  visit.tab.click("Shade")
  expect visit.outlook() == "Lost in 24 s"
  visit.tap(visit.twin.foragers[forager_44].place())
  expect visit.outlook() == "Still out in 2 minutes"

  visit.tab.click("Clear all shade")
  expect visit.outlook() == "Lost in 24 s"
  visit.skip_in_both_until(world => world.tally.lost == 1)
  expect visit.card() == lost_card and visit.outlook() == ""
}

test "while paused, her outlook keeps up with the drag and with each change of shade" {
  set_time_limit(360s)
  visit = visit_paused_at_her_turn()
  start = visit.twin.foragers[forager_44].place()
  visit.point_at(start)
  visit.tab.pointer_down()
  for (south, words) in [
    (F32(40), "Home in 19 s"), (70, "Faints in 38 s"), (90, "Faints in 38 s"),
  ] {
    visit.point_at(start + vec2(0, south))
    expect visit.tab.is_visible("In the air, counting nothing") and visit.outlook() == words
  }

  visit.tab.pointer_up()
  visit.tab.click("Plant")
  for words in ["Home in 82 s", "Faints in 38 s"] {
    visit.tap(vec2(0, 90))
    expect visit.outlook() == words
  }

  visit.tab.click("Lift")
  visit.drag(start + vec2(0, 90), start + vec2(0, 40))
  visit.tab.click("Shade")
  visit.tap(start + vec2(0, 40))
  expect visit.outlook() == "Likely to find the nest"
}

test "a noon in which each whirlwind's rider is followed still brings 522 morsels" {
  set_time_limit(720s)
  var visit = Visit(), riders = 0
  loop {
    visit.skip_in_both_until(world => world.wind?.rider is not none or world.day.clock() == "Dawn")
    id = visit.twin.wind?.rider else break
    riders += 1
    visit.follow(id)
    expect visit.error_rows().size == 4 and visit.outlook() == ""
    visit.skip_in_both_until(world => world.wind?.rider != id)
    expect visit.error_rows().size == 4 and visit.outlook() != ""
  }

  expect riders > 10 and visit.tab.is_visible("522 morsels brought home")
}

test "a dashed circle goes with the rule of thumb, and her way and its mark with a time" {
  set_time_limit(360s)
  var visit = Visit(width: 960, height: 600)
  visit.carry_in_both(forager_44, hopeless_spot)
  home = visit.twin.foragers[forager_44].place() - visit.twin.foragers[forager_44].sum()

  // Another twin runs ahead, to see where she really goes.
  var later = copy visit.twin, spiral = List<Vec2>()
  while later.foragers[forager_44].ant.errand != :fainted {
    later.tick()
    her = later.foragers[forager_44]
    if her.ant.errand == :searching and her.paces % 40 == 0 { spiral.push(her.place()) }
  }

  mark = later.foragers[forager_44].place() + vec2(3, 0)
  visit.look_in_both()
  expect 30 < visit.blue_round(home, 60) < 55
  expect (spiral + [mark]).count(place => is_magenta(visit.color_at(place))) == 0

  visit.look_in_both_when(world => world.foragers[forager_44].ant.errand == :homing)
  expect visit.blue_round(home, 60) == 0 and is_magenta(visit.color_at(mark))

  // Her sisters stand on a few of these places.
  expect spiral.size > 20
  expect spiral.count(place => not is_magenta(visit.color_at(place))) <= 3
  expect visit.tab.texts(css(".key li"))[4..]
    == ["her way ahead", "where she'll faint", "as far as she can search"]

  visit.tab.click("Stop following")
  visit.look_in_both()
  expect (spiral + [mark]).count(place => is_magenta(visit.color_at(place))) == 0
}
