test "the sand is hottest at twelve, in the middle of the ten minutes" {
  days = [0, noon_ticks / 2, noon_ticks - 1].map(tick => Day { tick })
  expect days.map(day => day.clock()) == ["11:55:00", "12:00:00", "12:04:59"]
  expect days.map(day => day.sand_celsius()) == [55, 70, 55]
}

test "a short night leads to the next noon" {
  var day = Day { tick: noon_ticks }
  var phases = Set<Text>()
  for _ in 0..night_ticks {
    phases.add(day.clock())
    day.advance()
  }

  expect phases == Set.of<Text>(["Dusk", "Night", "Dawn"])
  expect day == Day { number: 2, tick: 0 }
}

// The claims about heat and turning back take both of these as given.
test "noon lasts for 18,000 ticks, in which the sun rises to its peak and falls again" {
  var day = Day {}, suns = List<Int>()
  while day.is_noon() {
    suns.push(day.sun())
    day.advance()
  }

  expect suns.size == 18_000
  expect [0, 3000, 4500, 9000, 13_500, 15_000].map(tick => suns[tick])
    == [100, 130, 142, 160, 142, 130]
  for tick in 1..suns.size {
    rise = suns[tick] - suns[tick - 1]
    expect rise == 0 or rise == (if tick < 9000 { 1 } else { -1 })
  }
}
