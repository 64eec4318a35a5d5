// What's drawn of the desert.
import shading { direction, vec2 }
import test_tabs { TestColor, wait }
import ../desert/food { Insect }
import ../desert/forager { Activity }
import ../desert/staging { forager_44 }
import ../looking { Visit, is_clear_of_ants, is_sand, is_silver, visit_at_her_faint }

with test_tabs

test "the nest is a dark hole in the sand" {
  set_time_limit(180s)
  var visit = Visit()
  visit.look_in_both_when(world => is_clear_of_ants(world, vec2(0, 0)))
  expect visit.color_at(vec2(0, 0)).r < 60
  expect is_sand(visit.color_at(vec2(-280, 150)))
}

// This strip crosses a crest. Its ripples are averaged out.
test "a dune's dark side is far paler than shade, and has no edge" {
  set_time_limit(180s)
  var visit = Visit()
  visit.look_in_both()
  reds = List.filled_by(20, k => {
    List.filled_by(12, row => visit.color_at(vec2(F32(k * 8 - 300), F32(140 + row * 2))).r).sum()
      / 12
  })

  expect (reds.min() else 0) * 100 > (reds.max() else 0) * 93
  for k in 1..reds.size { expect (reds[k] - reds[k - 1]).abs() <= 6 }
}

test "each cool ant is silver, and is drawn where it stands" {
  set_time_limit(180s)
  var visit = Visit()
  visit.look_in_both()
  cool =
    visit.twin.foragers.filter(worker => worker.ant.heat < 45_000 and worker.place().length() > 10)
  expect cool.size > 5
  for worker in cool {
    expect is_silver(visit.color_at(worker.came_from - direction(worker.heading) * 3.3))
  }
}

// The colors of the fresh marks of one kind, at a place where a dotted mark has a dot.
fn track_colors(visit: Visit, activity: Activity) -> List<TestColor> {
  fresh = visit.twin.tracks.marks.filter(mark => mark.activity == activity and 15 < mark.age < 75)
  fresh[..12].map(mark => visit.color_at(mark.from.mix(mark.to, 0.25)))
}

// A line is thinner than a pixel here, and ants and other lines cross it, so a few points miss.
test "outward tracks are dark, homeward ones are pale, and spirals are blue" {
  set_time_limit(180s)
  var visit = Visit()
  visit.look_in_both()
  expect track_colors(visit, :wandering).count(color => color.g < 125) >= 8
  expect track_colors(visit, :returning).count(color => color.b > 140) >= 8
  expect track_colors(visit, :searching).count(color => color.b > color.g + 15) >= 8
}

test "beetles are blue-green, moths have white wings, and locusts and morsels are green" {
  set_time_limit(180s)
  var visit = Visit()
  visit.look_in_both()
  for insect in Insect.all {
    of_kind = visit.twin.food.carcasses.filter(carcass => carcass.insect == insect)
    whole = of_kind.max_by(carcass => carcass.morsels) else panic("there's no {insect.name}")
    flank = vec2(0, if insect == :moth { 5 } else { 1.2 })
    color = visit.color_at(whole.at + flank.rotate(direction(whole.angle)))
    match insect {
      :beetle => expect color.b > color.r + 40
      :moth => expect color.b > 190
      :locust => expect color.g > color.r + 10
    }
  }

  porters = visit.twin.foragers.filter(worker => worker.has_morsel and worker.place().length() > 30)
  expect porters.size > 1
  for porter in porters {
    color = visit.color_at(porter.came_from + direction(porter.heading) * 5.7)
    expect color.g > color.r + 10
  }
}

test "a whirlwind raises pale dust where it is" {
  set_time_limit(180s)
  var visit = Visit()
  visit.look_in_both_when(world => world.wind?.strength() == 1)
  eye = visit.twin.wind?.at else panic("the look waited for a whirlwind")
  ring = List.filled_by(16, k => visit.color_at(eye + direction(F32(k) * 0.4) * 14))
  expect ring.count(color => color.b > 135) >= 6
}

test "an ant that's left far away turns red and faints, and the page asks for shade" {
  set_time_limit(180s)
  var visit = Visit()
  id = visit.twin.foragers.find_where(worker => worker.activity == :searching)
    else panic("none is searching")
  visit.carry_in_both(id, vec2(-200, 0) + visit.twin.foragers[id].sum())
  visit.look_in_both_when(world => world.foragers[id].activity == :fainted)
  expect visit.tab.is_visible("1 ant needs shade!")
  worker = visit.twin.foragers[id]
  body = visit.color_at(worker.place() - direction(worker.heading) * 3)
  expect body.r > body.g + 80
  expect List
    .filled_by(7, k => visit.color_at(worker.place() + vec2(8 + F32(k), 0)))
    .any(ring => ring.r > ring.g + 90)

  visit.tab.click("Shade")
  visit.tap(worker.place())
  wait(1s)
  expect not visit.tab.is_visible("1 ant needs shade!")
  visit.tab.press("c")
  wait(45s)
  expect visit.tab.is_visible("1 ant lost to the heat")
}

// ## Shade

test "a stalk grows where it's planted, and ants leave green tracks to it" {
  set_time_limit(180s)
  var visit = Visit()
  visit.tab.click("Stop following")
  visit.tab.click("Plant")
  visit.plant_in_both(vec2(130, -60))
  visit.look_in_both_when(world => world.shade.stalks[0].age > 70)
  expect visit.color_at(vec2(132, -60)).g > visit.color_at(vec2(132, -60)).r + 30
  expect track_colors(visit, :detouring).count(color => color.g > color.r - 10) >= 8
}

test "the frond's shadow only falls on a fainted ant if it will save her" {
  set_time_limit(360s)
  visit = visit_at_her_faint(width: 960, height: 600)
  visit.tab.click("Pause")
  her = visit.twin.foragers[forager_44].place()
  middle = her + vec2(1, 1).normalize_or_zero() * 35

  // The stem points southeast, which is 0.94 radians.
  ways = List.filled_by(60, k => direction(1.1 + F32(k) * 0.1))
  (outside, inside) =
    (ways.map(way => middle + way * 34) + [her], ways.map(way => middle + way * 24))
  bare = visit.colors_at(outside + inside)

  visit.tab.click("Shade")
  visit.tap(middle)
  expect visit.outlook() == "Lost in 40 s"
  shaded = visit.colors_at(outside + inside)
  for k in 0..outside.size { expect shaded[k] == bare[k] }
  for k in outside.size..bare.size { expect shaded[k].r * 100 <= bare[k].r * 65 }

  visit.tap(her + vec2(1, 1).normalize_or_zero() * 30)
  expect visit.outlook() == "Still out in 2 minutes"
}
