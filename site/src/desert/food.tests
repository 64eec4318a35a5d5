import shading { vec2 }
import ./world { World }

// The insects that begin to fall from the page's opening until the next noon, each with its time.
// `check` sees the food after each tick.
fn falls_in_first_day(check: fn(Food)) -> List<(Text, Carcass)> {
  var world = World.opening(), falls = List<(Text, Carcass)>()
  loop {
    world.tick()
    if world.day.number == 2 { return falls }
    check(world.food)
    for carcass in world.food.carcasses {
      if carcass.age == 0 { falls.push((world.day.clock(), carcass)) }
    }
  }
}

test "insects fall by turns all through the noon, and none at night" {
  set_time_limit(120s)
  falls = falls_in_first_day(_ => {})
  expect falls[..3].map(((clock, carcass)) => "{clock} {carcass.insect.name} {carcass.morsels}")
    == ["11:55:33 beetle 8", "11:55:44 moth 14", "11:55:55 locust 30"]
  expect falls[0].1.at.map(shading.round) == vec2(148, 67)
  expect falls.size == 52 and falls[51].0 == "12:04:54"
}

test "there are never more than ten insects at once, and none stays longer than 150 seconds" {
  set_time_limit(120s)
  _ = falls_in_first_day(food => {
    expect food.carcasses.size <= 10
    expect food.carcasses.all(carcass => carcass.age < 150 * 30)
  })
}
