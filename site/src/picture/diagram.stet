// One ant's private arithmetic, drawn on the sand. A ruler runs from her to where she thinks home
// is. A red circle around that place shows how far she could run on the heat margin that she has
// left. It shrinks as she warms, and she turns back when it reaches her. While her outlook is only
// a rule of thumb, a dashed blue circle shows how far from that place her search is likely to
// reach.
import gpu
import graphics { RenderPass }
import math { tau }
import shading { Quad, Rgba, Vec2, abs, fract, rgb, smoothstep, step, transparent, vec2, white }
import ../desert/forager { Forager }
import ../desert/outlook { Outlook }
import ../rules/heat { Sun }
import ./light { Light }
import ./shapes { line, paint }

const ink = rgb(0.012, 0.008, 0.02)
const red = rgb(0.62, 0.008, 0.03)
const blue = rgb(0.004, 0.14, 0.75)
const dashes_round = 36
const halo_radius = 10
const steps_per_notch = 10

// `reach` is 0 if there's no red circle to draw.
pub data Diagram { ant: Vec2, home: Vec2, reach: F32, shows_search: Bool }

pub fn Diagram.of(worker: Forager, her_outlook: Outlook?, sun: Sun, between: F32) -> Diagram {
  has_plan = worker.ant.errand is :foraging | :homing
  Diagram {
    ant: worker.place_between_ticks(between),
    home: worker.place() - worker.sum(),
    reach: if has_plan { F32(max(worker.ant.margin(), 0)) / F32(sun) } else { 0 },
    shows_search: her_outlook is some(:likely_home | :likely_faint),
  }
}

pub fn draw(edit pass: RenderPass, diagrams: [Diagram], light: Light) {
  pass.draw_quads(
    gpu.Buffer.of(diagrams),
    :premultiplied,
    shown => Quad.square(shown.home, shown.extent() + 30),
    (pixel, shown) => shown.color_at(pixel.position_2d(), light),
  )
}

fn Diagram.extent(self) -> F32 {
  max(max(@reach, outlook.searchable_steps), (@ant - @home).length())
}

fn Diagram.color_at(self, at: Vec2, light: Light) -> Rgba {
  beyond = (at - @home).length() - @reach
  glow = step(0, beyond) * smoothstep(30, 0, beyond).powi(2) * 0.16
  urgency = 0.25 + smoothstep(160, 20, @reach - (@ant - @home).length()) * 0.75
  circle = max(light.coverage(abs(beyond) - light.pen * 0.8), glow) * smoothstep(4, 16, @reach)
  warning = paint(transparent, red, circle * urgency * (1 - light.dark))
  circles = paint(warning, blue.mix(white, light.dark * 0.5), @search_circle(at - @home, light))

  from_halo = (at - @ant).length() - halo_radius
  lines =
    max(light.coverage(@ruler(at) - light.pen * 0.4), @sides(at, light) * 0.7) * step(0, from_halo)
  ends = light.coverage(min(abs(from_halo), crosshairs(at - @home)) - light.pen * 0.45)
  paint(circles, ink.mix(white, light.dark), max(lines, ends))
}

fn Diagram.search_circle(self, offset: Vec2, light: Light) -> F32 {
  if not @shows_search { return 0 }
  dash = step(fract(offset.y.atan2(offset.x) / tau * dashes_round), 0.6)
  light.coverage(abs(offset.length() - outlook.searchable_steps) - light.pen * 0.8) * dash
}

fn Diagram.ruler(self, at: Vec2) -> F32 {
  aside = line(at, @home, @ant)
  from_notch = abs(fract((at - @home).length() / steps_per_notch + 0.5) - 0.5) * steps_per_notch
  min(aside, max(from_notch, aside - 1.6))
}

// Dashes show the two parts of her sum: east or west, and then north or south.
fn Diagram.sides(self, at: Vec2, light: Light) -> F32 {
  corner = vec2(@ant.x, @home.y)
  dash = step(0.5, fract((abs(at.x - @home.x) + abs(at.y - @home.y)) / 5))
  light.coverage(min(line(at, @home, corner), line(at, corner, @ant)) - light.pen * 0.3) * dash
}

fn crosshairs(at: Vec2) -> F32 { line(at.abs(), vec2(1.5, 1.5), vec2(5, 5)) }
