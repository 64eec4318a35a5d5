// Who's in shade, worked out in whole grains. Tests judge the desert by this, so it mustn't call
// the desert's own geometry, or use its constants.
import shading { Vec2 }
import ../rules/grid { Offset }
import ../rules/heat { Cover }
import ./shade { Shade }

pub fn is_nearer_than(grains: Int, center: Vec2, at: Offset) -> Bool {
  east = (F64(center.x) * 100.0).round().to_int_clamped() - at.x
  south = (F64(center.y) * 100.0).round().to_int_clamped() - at.y
  east * east + south * south < grains * grains
}

// Each patch is taken to be `wider` by that many grains.
pub fn cover(shade: Shade, at: Offset, wider: Int = 0) -> Cover {
  for stalk in shade.stalks {
    if is_nearer_than(1400 + wider, stalk.at, at) { return :stalk }
  }

  if shade.frond is some(center) and is_nearer_than(3200 + wider, center, at) { return :shadow }
  :open_sand
}
