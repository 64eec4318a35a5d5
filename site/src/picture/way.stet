// The way that the followed ant has still to go. No track is magenta or has arrowheads, so it can't
// be taken for one. The page's key repeats its ink, and its mark of where she'll faint.
import gpu
import graphics { RenderPass }
import shading { Quad, Rgba, Vec2, abs, rgb, transparent, vec2, white }
import ../desert/day { Day }
import ../desert/outlook { Outlook }
import ./light { Light }
import ./shapes { line, paint, seen_facing }

const magenta = rgb(0.58, 0.004, 0.3)
const ticks_between_arrowheads = 12
const mark_radius = 6

data Stride { from: Vec2, to: Vec2, has_arrowhead: Bool }

pub fn draw(edit pass: RenderPass, her_outlook: Outlook?, today: Day, light: Light) {
  var strides = List<Stride>(), faints = List<Vec2>()
  if her_outlook is some(:foreseen(course)) {
    strides = strides_along(course.way, today)
    if course.fate == :faints { faints.push(course.way[course.ticks()]) }
  }

  pass.draw_quads(
    gpu.Buffer.of(strides),
    :alpha,
    stride => Quad.square(
      stride.to,
      (if stride.has_arrowhead { 4 } else { 2 }) * light.pen + 1 + light.pixel,
    ),
    (pixel, stride) => stride.color_at(pixel.position_2d(), light),
  )
  pass.draw_quads(
    gpu.Buffer.of(faints),
    :premultiplied,
    place => Quad.square(place, mark_radius * 2 * light.pen),
    (pixel, place) => mark_at((pixel.position_2d() - place) / light.pen, light),
  )
}

// The arrowheads go by the clock, so that they stay where they are while she walks.
fn strides_along(way: [Vec2], today: Day) -> List<Stride> {
  var strides = List<Stride>()
  for ticks in 1..way.size {
    has_arrowhead = (today.tick + ticks) % ticks_between_arrowheads == 0
    if way[ticks] != way[ticks - 1] {
      strides.push(Stride { from: way[ticks - 1], to: way[ticks], has_arrowhead })
    }
  }

  strides
}

fn Stride.color_at(self, at: Vec2, light: Light) -> Rgba {
  seen = seen_facing(at - @to, (@to - @from).normalize_or_zero())
  barbs = line(vec2(seen.x, abs(seen.y)), Vec2.zero(), vec2(-2.6, 2) * light.pen)
  shaft = line(at, @from, @to)
  distance = if @has_arrowhead { min(shaft, barbs) } else { shaft }
  magenta.mix(white, light.dark * 0.35).with_alpha(light.coverage(distance - light.pen * 0.45))
}

// An exclamation mark on a disc. `at` is from its middle, in widths of the pen.
fn mark_at(at: Vec2, light: Light) -> Rgba {
  outside = at.length() - mark_radius
  sign = min(line(at, vec2(0, -3.2), vec2(0, 0.6)), (at - vec2(0, 3.2)).length()) - 0.85
  rim = paint(transparent, white, light.coverage((outside - 0.9) * light.pen))
  paint(
    paint(rim, magenta, light.coverage(outside * light.pen)),
    white,
    light.coverage(sign * light.pen),
  )
}
