test "the sand is hottest at twelve, in the middle of the ten minutes" {
  days = [0, noon_ticks / 2, noon_ticks - 1].map(tick => Day { tick })
  expect days.map(day => day.clock()) == ["11:55:00", "12:00:00", "12:04:59"]
  expect days.map(day => day.sand_celsius()) == [55, 70, 55]
}

test "a short night leads to the next noon" {
  var day = Day { tick: noon_ticks }
  var phases = Set<Text>()
  for _ in 0..night_ticks {
    phases.add(day.clock())
    day.advance()
  }

  expect phases == Set.of<Text>(["Dusk", "Night", "Dawn"])
  expect day == Day { number: 2, tick: 0 }
}
