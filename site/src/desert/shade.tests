import shading { vec2 }
import ../rules/grid { Offset }
import ./plain_shade

test "shade covers what's under it, and nothing beside it" {
  var shade = Shade()
  shade.plant_or_pull(vec2(100, 0))
  shade.frond = vec2(0, 100)
  expect shade.cover_at(vec2(113, 0)) == :stalk and shade.cover_at(vec2(115, 0)) == :open_sand
  expect shade.cover_at(vec2(0, 131)) == :shadow and shade.cover_at(vec2(0, 133)) == :open_sand
}

// Planted this close together, patches often overlap.
fn crowded_shade(touches: [(i8, i8)], frond: (i8, i8)?) -> Shade {
  var shade = Shade()
  for (x, y) in touches { shade.plant_or_pull(vec2(F32(x / 3), F32(y / 3))) }
  shade.frond = frond.map(((x, y)) => vec2(F32(x / 3), F32(y / 3)))
  shade
}

test "each spot has the cover that a plain count of grains gives it" (
  touches: [(i8, i8); 10],
  frond: (i8, i8)?,
) {
  shade = crowded_shade(touches[..each(0, 1, 10)], frond)
  for x in -76..=76 {
    for y in -76..=76 {
      expect shade.cover_at(vec2(F32(x), F32(y)))
        == plain_shade.cover(shade, Offset { x: x * 100, y: y * 100 })
    }
  }
}

test "a second touch pulls a stalk up" {
  var shade = Shade()
  shade.plant_or_pull(vec2(100, 0))
  shade.plant_or_pull(vec2(105, 5))
  expect shade.is_empty()
}

test "a touch on one of two stalks that stand close pulls up that one" {
  var shade = Shade()
  shade.plant_or_pull(vec2(100, 0))
  shade.plant_or_pull(vec2(115, 0))
  shade.plant_or_pull(vec2(113, 0))
  expect shade.stalks.map(stalk => stalk.at.x) == [100]
}

test "a touch pulls up just the nearest stalk in reach, or else plants one and keeps the newest" (
  touches: [(i8, i8); 30],
) {
  var shade = Shade()
  for (x, y) in touches {
    (east, south) = (Int(x / 3), Int(y / 3))
    place = vec2(F32(east), F32(south))
    (before, under) = (copy shade, Offset { x: east * 100, y: south * 100 })
    shade.plant_or_pull(place)
    if plain_shade.cover(before, under) == :stalk {
      pulled = before.stalks.filter(stalk => not shade.stalks.has(stalk))
      expect pulled.size == 1 and shade.stalks.size == before.stalks.size - 1
      expect plain_shade.grains_to_edge(Shade { stalks: pulled }, under)
        == plain_shade.grains_to_edge(before, under)
    } else {
      kept = before.stalks[max(before.stalks.size - 7, 0)..]
      expect shade.stalks == kept + [Stalk { at: place }]
    }
  }
}

test "a ninth stalk replaces the first" {
  var shade = Shade()
  for k in 1..=9 { shade.plant_or_pull(vec2(F32(k) * 30, 0)) }
  expect shade.stalks.map(stalk => stalk.at.x) == [60, 90, 120, 150, 180, 210, 240, 270]
}
