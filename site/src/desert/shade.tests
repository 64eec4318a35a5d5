import shading { vec2 }

test "shade covers what's under it, and nothing beside it" {
  var shade = Shade()
  shade.plant_or_pull(vec2(100, 0))
  shade.frond = vec2(0, 100)
  expect shade.cover_at(vec2(113, 0)) == :stalk and shade.cover_at(vec2(115, 0)) == :open_sand
  expect shade.cover_at(vec2(0, 131)) == :shadow and shade.cover_at(vec2(0, 133)) == :open_sand
}

test "a second touch pulls a stalk up" {
  var shade = Shade()
  shade.plant_or_pull(vec2(100, 0))
  shade.plant_or_pull(vec2(105, 5))
  expect shade.is_empty()
}

test "a ninth stalk replaces the first" {
  var shade = Shade()
  for k in 1..=9 { shade.plant_or_pull(vec2(F32(k) * 30, 0)) }
  expect shade.stalks.map(stalk => stalk.at.x) == [60, 90, 120, 150, 180, 210, 240, 270]
}
