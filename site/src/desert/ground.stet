// The rules count whole grains, but steering and drawing use Vec2s that are measured in steps.
import math { tau }
import random { Rng }
import shading { Vec2, direction, mix, vec2 }
import ../rules/grid { Offset, Step }

// The colony's range is an ellipse around the nest, which reaches this far east and south.
pub const range = vec2(300, 175)

pub fn in_steps(offset: Offset) -> Vec2 { vec2(F32(offset.x), F32(offset.y)) / F32(grid.stride) }

pub fn in_grains(place: Vec2) -> Offset {
  grains = place * F32(grid.stride)
  Offset { x: grains.x.round().to_int_clamped(), y: grains.y.round().to_int_clamped() }
}

// A full step along `way`, or all of it if it's shorter than that.
pub fn step_along(way: Vec2) -> Step { in_grains(way / max(way.length(), 1)) }

// This is 0 at the nest, and 1 at the edge of the range.
pub fn remoteness(place: Vec2) -> F32 { (place / range).length() }

pub fn angle_of(way: Vec2) -> F32 { way.y.atan2(way.x) }

// The smallest turn that leads from a heading to `way`, in radians.
pub fn turn_toward(heading: F32, way: Vec2) -> F32 { angle_of(way.rotate(direction(-heading))) }

pub fn any_between(edit rng: Rng, low: F32, high: F32) -> F32 { mix(low, high, F32(rng.float())) }

pub fn any_angle(edit rng: Rng) -> F32 { any_between(edit rng, 0, tau) }
