// The dead insects, which are eaten away from the edges inward.
import gpu
import graphics { RenderPass }
import shading {
  Quad, Rgba, Vec2, abs, direction, noise, rgb, saturate, sin, smoothstep, transparent, vec2,
}
import ../desert/food { Carcass, Insect }
import ./light { Light }
import ./shapes { limb, line, oval, paint, seen_facing }

const soot = rgb(0.02, 0.015, 0.025)
const husk = rgb(0.16, 0.06, 0.025)

// `eaten` and `showing` run from 0 to 1.
data Figure { insect: Insect, at: Vec2, forward: Vec2, height: F32, eaten: F32, showing: F32 }

pub fn draw(edit pass: RenderPass, carcasses: [Carcass], light: Light) {
  pass.draw_quads(
    gpu.Buffer.of(carcasses.map(carcass => Figure.of(carcass))),
    :premultiplied,
    figure => Quad.square(figure.at, 22 + figure.height),
    (pixel, figure) => figure.color_at(pixel.position_2d(), light),
  )
}

// An insect spins as it falls out of the sky.
fn Figure.of(carcass: Carcass) -> Figure {
  aloft = saturate(1 - F32(carcass.age) / F32(food.falling_ticks))
  Figure {
    insect: carcass.insect,
    at: carcass.at,
    forward: direction(carcass.angle + aloft * 4),
    height: 3 + aloft * 24,
    eaten: 1 - F32(carcass.morsels) / F32(carcass.insect.morsels),
    showing: saturate(F32(carcass.ticks_left) / F32(food.burying_ticks)) * (1 - aloft * aloft),
  }
}

fn Figure.color_at(self, place: Vec2, light: Light) -> Rgba {
  at = seen_facing(place - @at, @forward) / (0.9 + @height / 30)
  side = vec2(at.x, abs(at.y))
  whole = match @insect {
    :beetle => beetle(side, light)
    :moth => moth(side, light)
    :locust => locust(side, light)
  }

  toughness = noise(at * 0.45 + @at) * 0.6 + saturate(1 - at.length() / 13) * 0.4
  bitten = smoothstep(toughness - 0.02, toughness + 0.02, @eaten * 0.8)
  body = whole.mix(husk.opaque() * (whole.a * 0.45), bitten) * light.color.opaque()
  under = seen_facing(place - @at - light.slant * @height, @forward)
  shadow = rgb(0.05, 0.02, 0.07).opaque() * smoothstep(1.5, -1.5, oval(under, vec2(8, 4))) * 0.5
  (body + shadow * ((1 - body.a) * (1 - @eaten))) * @showing
}

// Each insect is symmetrical, so these paint one side, with the head toward +x.
fn beetle(at: Vec2, light: Light) -> Rgba {
  legs = min(
    limb(at, vec2(3, 0), vec2(5, 5.5), vec2(8.5, 6)),
    min(
      limb(at, vec2(1, 0), vec2(0.5, 6.8), vec2(-2, 8.4)),
      limb(at, vec2(-1, 0), vec2(-5, 6.2), vec2(-9, 6)),
    ),
  )
  frame = min(legs - 0.35, oval(at - vec2(7, 0), vec2(1.8, 1.9)))
  shell = min(oval(at - vec2(-2, 0), vec2(6, 4.6)), oval(at - vec2(4.2, 0), vec2(2.2, 3.4)))
  gloss = smoothstep(4, 0, ((at - vec2(-0.5, 1.9)) * vec2(0.5, 1.3)).length())
  seams = smoothstep(0.1, 0.4, min(abs(at.x - 2.7), at.y + max(at.x - 2.7, 0)))
  enamel =
    rgb(0.01, 0.04, 0.22).mix(rgb(0.02, 0.62, 0.42), gloss) + rgb(0.6, 0.4, 0.3) * gloss.powi(14)
  framed = paint(transparent, soot, light.coverage(min(frame, shell - 0.3)))
  paint(framed, enamel * (seams * (0.9 + sin(at.y * 6) * 0.1)), light.coverage(shell))
}

fn moth(at: Vec2, light: Light) -> Rgba {
  fore = oval(seen_facing(at - vec2(2, 6.5), direction(1.25)), vec2(7, 3.6))
  hind = oval(seen_facing(at - vec2(-3.2, 4.4), direction(2.2)), vec2(5, 3.4))
  edge = if fore < 0 { fore } else { hind }
  veins = 0.92 + sin(at.x.atan2(at.y + 1) * 26) * 0.08
  scales = rgb(0.95, 0.86, 0.72).mix(rgb(0.34, 0.07, 0.3), smoothstep(-1.3, -0.3, edge)) * veins
  spot = (at - vec2(2.7, 8.4)).length()
  var color = paint(transparent, scales, light.coverage(min(fore, hind)))
  color = paint(color, rgb(0.9, 0.2, 0.08), light.coverage(spot - 1.7))
  color =
    paint(color, soot, light.coverage(min(spot - 0.9, line(at, vec2(4, 0), vec2(8.5, 2.6)) - 0.2)))
  paint(color, husk * (1 + sin(at.x * 4) * 0.3), light.coverage(oval(at, vec2(5.5, 1.5))))
}

fn locust(at: Vec2, light: Light) -> Rgba {
  thigh = oval(seen_facing(at - vec2(-2.5, 5), direction(2.5)), vec2(5.6, 1.3))
  shin = limb(at, vec2(-6.6, 8), vec2(-13, 5.2), vec2(-14.5, 6))
  small_legs = min(
    limb(at, vec2(6, 0), vec2(7.5, 4.6), vec2(10, 5.6)),
    limb(at, vec2(4, 0), vec2(3.6, 5.2), vec2(1.6, 7)),
  )
  thin = min(min(shin, small_legs) - 0.33, line(at, vec2(10, 0.5), vec2(15.5, 3)) - 0.18)
  trunk = min(oval(at - vec2(-2.5, 0), vec2(11, 2.9)), oval(at - vec2(7.5, 0), vec2(3.8, 2.4)))
  flesh = min(trunk, thigh)
  ribs = sin(if trunk < 0 { at.y * 5 + at.x * 0.5 } else { at.x * 4 - at.y * 2 })
  green = rgb(0.12, 0.26, 0.02).mix(rgb(0.62, 0.8, 0.1), smoothstep(0, -1.8, flesh) + ribs * 0.12)
  var color = paint(transparent, rgb(0.05, 0.07, 0.01), light.coverage(min(thin, flesh - 0.3)))
  color =
    paint(color, green, light.coverage(flesh) * smoothstep(0.1, 0.35, abs(abs(at.x - 5.8) - 2)))
  paint(color, soot, light.coverage((at - vec2(9.4, 1.7)).length() - 0.85))
}
