// The ants' tracks. Each kind of walking has its own ink, which the page's key repeats.
import gpu
import graphics { RenderPass }
import shading { Quad, Rgb, Rgba, Vec2, abs, fract, rgb, smoothstep, vec2 }
import ../desert/forager { Activity }
import ../desert/tracks { Mark }
import ./light { Light }

// A dotted line has this many dots to a mark.
const dots = 2

data Ink { color: Rgb, radius: F32, is_dotted: Bool = false }

table ink_for(activity: Activity) -> Ink {
  :returning             => Ink { color: rgb(1, 0.95, 0.84), radius: 0.38 }
  :searching             => Ink { color: rgb(0.07, 0.035, 0.55), radius: 0.6 }
  :detouring or :cooling => Ink { color: rgb(0, 0.36, 0.33), radius: 0.45 }
  else                   => Ink { color: rgb(0.17, 0.028, 0.018), radius: 0.52, is_dotted: true }
}

// The followed ant's track is bolder than the rest.
pub fn draw(edit pass: RenderPass, marks: [Mark], followed: Int?, light: Light) {
  bold = followed.map(id => u8(id))
  pass.draw_quads(
    gpu.Buffer.of(marks),
    :alpha,
    mark => quad(mark, light),
    (pixel, mark) => color_at(pixel.uv, mark, bold == mark.walker, light),
  )
}

// A mark has square ends, so that it doesn't darken the next one by overlapping it.
fn quad(mark: Mark, light: Light) -> Quad {
  half = (mark.to - mark.from) / 2
  down = half.normalize_or_zero().perpendicular() * half_width(light)
  Quad { center: mark.from + half, across: half, down }
}

fn half_width(light: Light) -> F32 { 1 + light.pixel }

fn color_at(uv: Vec2, mark: Mark, is_bold: Bool, light: Light) -> Rgba {
  ink = ink_for(mark.activity)
  radius = (if is_bold { ink.radius + 0.35 } else { ink.radius }) * light.pen
  aside = abs(uv.y * 2 - 1) * half_width(light)
  past_dot = (fract(uv.x * dots) - 0.5) * (mark.to - mark.from).length() / dots
  distance = if ink.is_dotted { vec2(past_dot, aside).length() } else { aside }

  // The everyday lines fade where they crowd together, or they'd hide the nest.
  room: F32 = if mark.activity == :searching { 1 } else { smoothstep(6, 34, mark.to.length()) }
  strength = smoothstep(0, 0.9, mark.freshness()) * room * 0.9
  (ink.color * (1 - light.dark * 0.6)).with_alpha(light.coverage(distance - radius) * strength)
}
