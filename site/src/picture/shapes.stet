// Every shape is cut out of a quad, by how far a pixel lies outside it. That's negative inside.
import shading { Rgb, Rgba, Vec2, saturate }

pub fn line(at: Vec2, from: Vec2, to: Vec2) -> F32 {
  along = saturate((at - from).dot(to - from) / max((to - from).length_squared(), 0.0001))
  (at - from.mix(to, along)).length()
}

pub fn limb(at: Vec2, root: Vec2, joint: Vec2, tip: Vec2) -> F32 {
  min(line(at, root, joint), line(at, joint, tip))
}

pub fn oval(at: Vec2, radii: Vec2) -> F32 { ((at / radii).length() - 1) * min(radii.x, radii.y) }

// Turns an offset into the frame of something that faces `forward`, so that x runs ahead of it.
pub fn seen_facing(offset: Vec2, forward: Vec2) -> Vec2 {
  shading.vec2(forward.dot(offset), forward.cross(offset))
}

// Paints a color over a premultiplied one.
pub fn paint(under: Rgba, color: Rgb, coverage: F32) -> Rgba { under.mix(color.opaque(), coverage) }
