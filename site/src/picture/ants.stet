// Silver ants, drawn larger than life. They blush as they heat up.
import gpu
import graphics { RenderPass }
import shading {
  Quad, Rgb, Rgba, Vec2, abs, direction, rgb, sign, sin, smoothstep, transparent, vec2,
}
import ../desert/forager { Activity, Forager }
import ../rules/heat
import ./light { Light, shadow }
import ./shapes { limb, oval, paint, seen_facing }

const chitin = rgb(0.035, 0.014, 0.012)
const pewter = rgb(0.13, 0.16, 0.24)
const silver = rgb(0.8, 0.87, 0.98)
const meat = rgb(0.42, 0.85, 0.06)
const ember = rgb(1.15, 0.1, 0.05)

// `fever` is 1 at the heat limit, and `gait` is the angle that the legs have reached in their
// cycle.
data Figure {
  at: Vec2,
  forward: Vec2,
  size: F32,
  height: F32,
  gait: F32,
  has_fainted: Bool,
  fever: F32,
  has_morsel: Bool,
}

pub fn draw(edit pass: RenderPass, foragers: [Forager], between: F32, light: Light) {
  figures = gpu.Buffer.of(foragers.map(worker => Figure.of(worker, between, light.time)))
  pass.draw_quads(
    figures,
    :multiply,
    figure => Quad.square(figure.at + light.slant * figure.height, figure.size * 7),
    (pixel, figure) => figure.shadow_at(pixel.position_2d() - light.slant * figure.height),
  )
  pass.draw_quads(
    figures,
    :premultiplied,
    figure => Quad.square(figure.at, figure.size * (if figure.has_fainted { 22 } else { 9 })),
    (pixel, figure) => figure.color_at(pixel.position_2d(), light),
  )
}

table height_of(activity: Activity) -> F32 {
  :carried => 26
  :cooling => 6
  :fainted => 1
  else     => 3
}

fn Figure.of(worker: Forager, between: F32, time: F32) -> Figure {
  height = height_of(worker.activity)
  at = worker.place_between_ticks(between)
  Figure {
    at,
    forward: direction(worker.heading),

    // An ant looms as it's lifted, and dwindles as it goes down the hole.
    size: 0.15 + height * 0.033 + smoothstep(0, 7, at.length()) * 0.7,
    height,
    gait: if worker.activity == :carried { time * 25 } else { F32(worker.paces) * 1.3 },
    has_fainted: worker.ant.errand == :fainted,
    fever: F32(worker.ant.heat) / F32(heat.limit),
    has_morsel: worker.has_morsel,
  }
}

fn Figure.local(self, place: Vec2) -> Vec2 { seen_facing(place - @at, @forward) / @size }

fn Figure.shadow_at(self, place: Vec2) -> Rgba {
  shadow(smoothstep(1, -0.5, nearest_segment(@local(place)).outside) * 0.85).opaque()
}

fn Figure.color_at(self, place: Vec2, light: Light) -> Rgba {
  at = @local(place)
  body = nearest_segment(at)
  dark_parts = min(body.outside - 0.26, min(@legs(at), feelers(at)))
  alarm = paint(transparent, ember * 0.6, @distress(at, light.time))
  outlined = paint(alarm, chitin, light.coverage(dark_parts * @size))
  coated = paint(outlined, @sheen(body.bulge, light), light.coverage(body.outside * @size))
  bare = paint(coated, chitin, light.coverage(eyes(at) * @size))
  if not @has_morsel { return bare }

  morsel = (oval(at - vec2(6, 0), vec2(1.7, 2)) + sin(at.y * 3 + at.x * 2) * 0.2) * @size
  flesh = meat * light.color * (0.55 - min(morsel, 0) * 0.45)
  paint(paint(bare, chitin, light.coverage(morsel - 0.25)), flesh, light.coverage(morsel))
}

// Rings spread from an ant that has fainted, so that the viewer can find it in time.
fn Figure.distress(self, at: Vec2, time: F32) -> F32 {
  if not @has_fainted { return 0 }
  out = at.length()
  smoothstep(0.3, 0.9, sin(out * 1.1 - time * 5)) * smoothstep(6, 9, out) * smoothstep(22, 10, out)
}

// The ant's prism-shaped hairs mirror the sun on the side that faces it.
fn Figure.sheen(self, bulge: Vec2, light: Light) -> Rgb {
  from_highlight = (bulge + seen_facing(light.slant.normalize_or_zero(), @forward) * 0.35).length()
  metal = silver.mix(pewter, smoothstep(0.45, 1.4, from_highlight))
  blushing = metal.mix(metal * ember, smoothstep(0.55, 1.5, @fever))
  (blushing + silver * smoothstep(0.4, 0.1, from_highlight) * 0.6) * light.color
}

// `bulge` says where a point is on a segment of the body, and is 1 long at its edge.
data Segment { outside: F32, bulge: Vec2 }

fn segment(at: Vec2, ahead: F32, radii: Vec2) -> Segment {
  offset = at - vec2(ahead, 0)
  Segment { outside: oval(offset, radii), bulge: offset / radii }
}

fn nearest_segment(at: Vec2) -> Segment {
  head = segment(at, 3, vec2(1.4, 1.3))
  thorax = segment(at, 0.3, vec2(1.8, 0.9))
  gaster = segment(at, -3.5, vec2(2.3, 1.65))
  front = if head.outside < thorax.outside { head } else { thorax }
  if front.outside < gaster.outside { front } else { gaster }
}

// The front and hind legs of one side swing with the middle leg of the other.
fn Figure.legs(self, at: Vec2) -> F32 {
  swing = vec2(sin(@gait) * sign(at.y), 0)
  sprawl: F32 = if @has_fainted { 0.55 } else { 1 }
  side = vec2(at.x, abs(at.y)) / sprawl
  front = limb(side, vec2(1, 0), vec2(2.3, 2.4) + swing * 0.4, vec2(4.6, 3.7) + swing)
  middle = limb(side, vec2(0.3, 0), vec2(0.4, 3) - swing * 0.5, vec2(-0.6, 5.5) - swing * 1.3)
  hind = limb(side, vec2(-0.2, 0), vec2(-2.2, 3) + swing * 0.4, vec2(-6, 4.7) + swing)
  min(front, min(middle, hind)) * sprawl - 0.17
}

fn eyes(at: Vec2) -> F32 { oval(vec2(at.x - 3.4, abs(at.y) - 0.95), vec2(0.5, 0.33)) }

fn feelers(at: Vec2) -> F32 {
  limb(vec2(at.x, abs(at.y)), vec2(3.8, 0.4), vec2(5, 1.8), vec2(7.2, 1.7)) - 0.1
}
