// What's shown of the followed ant's own arithmetic.
import shading { direction, vec2 }
import test_tabs { becomes_true, css, wait }
import ../desert/forager { Activity }
import ../desert/staging { forager_44 }
import ../looking { Visit, fainted, searching, stalk_pixel }

with test_tabs

test "a carried ant's own figures stay as they were, while her idea of home moves with her" {
  set_time_limit(180s)
  var visit = Visit()
  id = 1
  worker = visit.twin.foragers[id]
  visit.tap(worker.place())
  card = visit.tab.texts(css("dd"))

  // The sun adds 0.011 °C to a step just now, and her limit is 43 °C.
  expect card == ["60 east, 90 north", "109 steps away", "37.3 °C", "1.2 °C", "4.5 °C"]
  expect visit.tab.texts(css("aside :is(h2, p)")) == ["Forager {id + 1}", "Looking for food"]

  home = vec2(-240, 30) - worker.sum()
  visit.point_at(worker.place())
  visit.tab.pointer_down()
  visit.point_at(home + worker.sum())
  wait(2s)
  visit.look_in_both()
  expect visit.tab.texts(css("dd")) == card + ["300 west, 120 south", "323 steps"]
  expect visit.tab.is_visible("In the air, counting nothing")

  // The crosshairs and the ruler are in dark ink.
  expect visit.color_at(home + vec2(3, 3)).r < 160
  expect visit.color_at(home + worker.sum().normalize_or_zero() * 30).r < 160
}

test "the bar shows her heat and what the return adds, as parts of her limit" {
  set_time_limit(180s)
  tab = Visit(width: 960, height: 600).tab
  tab.click("Pause")
  whole = tab.bounding_box(css(".gauge")).width
  for (part, percent) in [(css(".gauge .body"), 35.6), (css(".gauge .cost"), 15.7)] {
    expect (tab.bounding_box(part).width / whole * 100.0 - percent).abs() <= 0.1
  }
}

test "the red circle reaches the followed ant as she turns back" {
  set_time_limit(180s)
  var visit = Visit()
  id = visit.twin.foragers.find_where(
    worker => worker.activity == :wandering and worker.paces > 380
  ) else panic("none is about to turn")
  visit.tab.click("Stop following")
  expect visit.tab.count(css("aside")) == 0
  for _ in 0..visit.twin.foragers[..id + 1].count(worker => worker.is_out()) {
    visit.tab.press("n")
  }

  visit.look_in_both_when(world => world.foragers[id].activity == :returning)
  expect visit.tab.texts(css("aside :is(h2, p)"))
    == ["Forager {id + 1}", "Running home with nothing"]
  expect visit.tab.texts(css("dd"))[4] == "0.0 °C"
  radius = visit.twin.foragers[id].place().length()

  // She and the circle close in by up to two steps in a tick, so it can be that far past her.
  for k in 0..4 {
    near =
      List.filled_by(4, past => visit.color_at(direction(F32(k) * 0.1) * (radius + 1 - F32(past))))
    expect near.any(color => color.r > color.g + 90)
  }
}

test "the card of an ant that's lured by the frond changes just once, when she gives up" {
  set_time_limit(360s)
  var visit = Visit(), doings = List<Text>()
  visit.zoom_out_in_both()
  visit.tab.click("Shade")
  while visit.twin.foragers[forager_44].is_out() {
    her = visit.twin.foragers[forager_44]
    if her.ant.errand == :homing {
      doing = visit.tab.texts(css("aside p"))[0]
      if not visit.twin.shade.is_empty() and doings.last() != doing { doings.push(doing) }
      visit.cast_shade_in_both(her.place() + her.place().normalize_or_zero() * 42)
    }

    visit.skip_frame_in_both()
  }

  expect doings == ["Making for the shade", "Running home with nothing"]
  expect visit.tab.is_visible("Resting in the nest")
}

// ## Turning back

const turning_back = "When the bar is full, the red circle has reached her, and she turns back."

test "the card speaks of turning back while she hunts, and not once the hunt is over" {
  set_time_limit(180s)
  var visit = Visit(width: 1280, height: 800)
  visit.tap(visit.twin.foragers[1].place())
  expect visit.tab.is_visible("Looking for food") and visit.tab.is_visible(turning_back)

  visit.carry_in_both(1, vec2(-280, 60))
  for doing in ["Running home with nothing", searching, fainted, "Lost to the heat"] {
    expect becomes_true(60s, () => visit.tab.is_visible(doing))
    expect not visit.tab.is_visible(turning_back)
  }
}

test "the card doesn't speak of turning back while she rests in the nest" {
  set_time_limit(180s)
  tab = Visit(width: 1280, height: 800).tab
  expect tab.is_visible(turning_back)
  expect becomes_true(60s, () => tab.is_visible("Resting in the nest"))
  expect tab.is_visible("Forager 44") and not tab.is_visible(turning_back)
}

// An ant that's making for shade, cooling off or in the air may or may not have turned back.
test "whatever an ant is doing outdoors, her card speaks of turning back just if she has yet to" {
  set_time_limit(720s)
  var visit = Visit(width: 1280, height: 800)
  visit.tab.click("Plant")
  visit.plant_in_both(visit.camera.place_at(stalk_pixel))
  visit.tab.click("Lift")

  var seen = Set<(Activity, Bool)>()
  for _ in 0..40 * 5 {
    visit.skip_frame_in_both()
    for id, worker in visit.twin.foragers {
      is_hunting = worker.ant.errand == :foraging
      if not worker.is_out() or seen.has((worker.activity, is_hunting)) { continue }
      seen.add((worker.activity, is_hunting))
      if worker.activity == :carried { visit.follow(id) } else { visit.tap(worker.place()) }
      expect visit.tab.is_visible("Forager {id + 1}")
      expect visit.tab.is_visible(turning_back) == is_hunting
    }
  }

  for activity in [Activity.wandering, :detouring, :cooling, :carried] {
    expect seen.has((activity, true)) and seen.has((activity, false))
  }
}
