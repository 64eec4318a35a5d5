// A dust devil, seen from above: a funnel of swirling rings that leans with the wind.
import gpu
import graphics { RenderPass }
import shading { Quad, Rgba, Vec2, direction, noise, rgb, sin, smoothstep, vec2 }
import ../desert/whirlwind { Whirlwind }
import ./light { Light, shadow }

const ring_count = 9
const funnel_height = 70

// `level` runs from 0 at the sand to 1 at the top.
data Ring { at: Vec2, radius: F32, level: F32, thickness: F32 }

pub fn draw(edit pass: RenderPass, wind: Whirlwind?, between: F32, light: Light) {
  rings = gpu.Buffer.of(if wind is some(devil) { rings_of(devil, between, light.time) } else { [] })
  pass.draw_quads(
    rings,
    :multiply,
    ring => Quad.square(ring.at + light.slant * ring.level * funnel_height, ring.radius),
    (pixel, ring) => shadow(ring.density(pixel.uv, light.time) * 0.35).opaque(),
  )
  pass.draw_quads(
    rings,
    :alpha,
    ring => Quad.square(ring.at, ring.radius),
    (pixel, ring) => ring.color_at(pixel.uv, light),
  )
}

fn rings_of(wind: Whirlwind, between: F32, time: F32) -> List<Ring> {
  foot = wind.came_from.mix(wind.at, between)
  List.filled_by(ring_count, k => {
    level = F32(k) / F32(ring_count - 1)
    lean = vec2(sin(time * 1.7 - level * 3) * 8, -20) * level
    thickness = wind.strength() * (0.8 - level * 0.5)
    Ring { at: foot + lean, radius: 13 + level * level * 34, level, thickness }
  })
}

// Noise is wound more tightly toward the middle, which draws it out into spiral streaks.
fn Ring.density(self, uv: Vec2, time: F32) -> F32 {
  offset = uv * 2 - 1
  out = offset.length()
  wound = offset.rotate(direction(out * 7 - time * (7 - @level * 4))) + @level * 31
  streaks = noise(wound * 2.6) * 0.65 + noise(wound * 9) * 0.35
  smoothstep(0.38, 0.75, streaks) * smoothstep(1, 0.6, out) * smoothstep(0.2, 0.55, out)
    * @thickness
}

fn Ring.color_at(self, uv: Vec2, light: Light) -> Rgba {
  dust = rgb(0.5, 0.2, 0.08).mix(rgb(1, 0.83, 0.6), smoothstep(0, 0.45, @level))
  (dust * light.color).with_alpha(@density(uv, light.time))
}
