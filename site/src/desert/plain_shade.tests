// Who's in shade, worked out in whole grains. Tests judge the desert by this, so it mustn't call
// the desert's own geometry, or use its constants.
import shading { Vec2 }
import ../rules/grid { Offset }
import ../rules/heat { Cover }
import ./shade { Shade }

pub fn squared_grains(center: Vec2, at: Offset) -> Int {
  east = (F64(center.x) * 100.0).round().to_int_clamped() - at.x
  south = (F64(center.y) * 100.0).round().to_int_clamped() - at.y
  east * east + south * south
}

pub fn is_nearer_than(grains: Int, center: Vec2, at: Offset) -> Bool {
  squared_grains(center, at) < grains * grains
}

// How far it is to the nearest patch, rounded down. This is negative inside one.
pub fn grains_to_edge(shade: Shade, at: Offset) -> Int? {
  var edges = shade.stalks.map(stalk => squared_grains(stalk.at, at).isqrt() - 1400)
  if shade.frond is some(center) { edges.push(squared_grains(center, at).isqrt() - 3200) }
  edges.min()
}

// Each patch is taken to be `wider` by that many grains.
pub fn cover(shade: Shade, at: Offset, wider: Int = 0) -> Cover {
  for stalk in shade.stalks {
    if is_nearer_than(1400 + wider, stalk.at, at) { return :stalk }
  }

  if shade.frond is some(center) and is_nearer_than(3200 + wider, center, at) { return :shadow }
  :open_sand
}
