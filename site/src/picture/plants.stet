// The viewer's shade: tufts of desert grass, and the shadow of a palm frond that's out of sight.
import gpu
import graphics { RenderPass }
import shading {
  Quad, Rgb, Rgba, Vec2, abs, cos, direction, fract, mix, random, rgb, sin, smoothstep, vec2,
}
import ../desert/shade { Stalk }
import ./light { Light, shadow }
import ./shapes { line, seen_facing }

const blades_per_stalk = 26

// Turning by this much each time spreads blades evenly around a stalk.
const golden_angle = 2.4

// The splits in the frond's leaf run this many steps in from its tips.
const deepest_notch = 7

// `span` reaches from the root to the tip, which is `height` above the sand.
data Blade { root: Vec2, span: Vec2, height: F32, bend: F32, color: Rgb }

// The ants climb the stalks, so these are drawn under them.
pub fn draw_stalks(edit pass: RenderPass, stalks: [Stalk], light: Light) {
  blades = gpu.Buffer.of(
    stalks.flat_map(stalk => List.filled_by(blades_per_stalk, k => Blade.of(stalk, k, light.time)))
  )
  pass.draw_quads(
    blades,
    :multiply,
    blade => quad_along(blade.root, blade.span + light.slant * blade.height),
    (pixel, blade) => shadow(smoothstep(0.9, -0.4, blade.outside(pixel.uv)) * 0.55).opaque(),
  )
  pass.draw_quads(
    blades,
    :alpha,
    blade => quad_along(blade.root, blade.span),
    (pixel, blade) => blade.color_at(pixel.uv, light),
  )
}

// The first blades sprawl, and the later ones stand more upright and catch more sun.
fn Blade.of(stalk: Stalk, k: Int, time: F32) -> Blade {
  upright = F32(k) / blades_per_stalk
  grown = mix(0.5, 1, smoothstep(0, 12, F32(stalk.age)))
  length = (shade.stalk_radius * (1.35 - upright * 0.8) + random(k) * 7) * grown
  sway = vec2(0.86, 0.5) * (sin(time * 2.1 + stalk.at.x * 0.03 + upright * 2) + 0.6)
  Blade {
    root: stalk.at,
    span: direction(F32(k) * golden_angle + stalk.at.y) * length + sway * (0.4 + upright * 1.4),
    height: (6 + upright * 28) * grown,
    bend: random(k + 100) - 0.5,
    color: rgb(0.01, 0.15, 0.13).mix(rgb(0.13, 0.52, 0.36), upright * 0.7 + random(k + 200) * 0.3),
  }
}

const blade_room = 4

fn quad_along(root: Vec2, span: Vec2) -> Quad {
  down = span.normalize_or_zero().perpendicular() * blade_room
  Quad { center: root + span / 2, across: span / 2, down }
}

fn Blade.outside(self, uv: Vec2) -> F32 {
  aside = abs(uv.y * 2 - 1 - @bend * 1.6 * uv.x * uv.x) * blade_room
  aside - mix(1.15, -0.1, uv.x * uv.x)
}

fn Blade.color_at(self, uv: Vec2, light: Light) -> Rgba {
  bleached = (@color * (0.5 + uv.x)).mix(rgb(0.75, 0.85, 0.5), smoothstep(0.7, 1.1, uv.x))
  rounded = bleached * mix(0.3, 1.15, smoothstep(0.1, -0.6, @outside(uv)))
  (rounded * light.color).with_alpha(light.coverage(@outside(uv)))
}

// The frond's shadow falls on everything, so it's drawn over the ants.
pub fn draw_frond(edit pass: RenderPass, frond: Vec2?, light: Light) {
  centers: List<Vec2> = if frond is some(center) { [center] } else { [] }
  pass.draw_quads(
    gpu.Buffer.of(centers),
    :multiply,
    center => Quad.square(center, shade.frond_radius * 2.8),
    (pixel, center) => shadow(frond_depth(pixel.position_2d() - center, light.time)).opaque(),
  )
}

// A fan palm's leaf splits into points, whose tips are at the radius that shades an ant.
fn frond_depth(offset: Vec2, time: F32) -> F32 {
  at = seen_facing(offset, direction(sin(time * 0.9) * 0.05 - 2.2))
  from_hub = at + vec2(16, 0)
  angle = from_hub.y.atan2(from_hub.x)
  fold = abs(fract(angle * 7 + sin(time * 2.3 + angle * 3) * at.length() * 0.002) * 2 - 1)

  // The points dwindle toward the stem.
  notch = (1 - fold * smoothstep(2.9, 1.9, abs(angle))) * deepest_notch
  leaf = smoothstep(0.5, -0.5, at.length() - shade.frond_radius + notch) * (0.93 + fold * 0.17)
  stem = smoothstep(2.2, 0.8, line(at, vec2(-16, 0), vec2(-90, 0))) * smoothstep(-88, -45, at.x)
  max(leaf, stem * 1.1)
}
