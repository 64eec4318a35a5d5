// The dunes, their ripples and the mouth of the nest.
import shading { Rgb, Vec2, clamp, cos, exp, floor, fract, mix, noise, rgb, sin, smoothstep, vec2 }
import ./light { Light }

const pale = rgb(0.8, 0.43, 0.165)
const ruddy = rgb(0.62, 0.235, 0.075)
const shaded = rgb(0.2, 0.035, 0.04)
const burrow = rgb(0.02, 0.006, 0.008)
const downwind = vec2(0.86, 0.5)

pub fn color_at(at: Vec2, light: Light) -> Rgb {
  across = dune_phase(at)

  // The lee is only a little darker, and has no sharp edge, or it would look like shade.
  lee = smoothstep(0.68, 0.74, across) * smoothstep(1, 0.74, across)
  crest = smoothstep(0, 0.68, across) * smoothstep(0.76, 0.68, across)
  tint = ruddy.mix(pale, 0.34 + crest * 0.36 + noise(at * 0.012 + 7) * 0.25)

  // Sliding sand smooths the lee of a dune, and the ants' feet smooth their doorstep.
  rippled = (1 - lee * 0.85) * smoothstep(12, 42, at.length())
  slope = downwind * (ripple_slope(at) * rippled * 0.2 - lee * 0.08) + mound_slope(at)
  facing = clamp(slope.dot(light.slant), -0.8, 0.6)
  lit = tint.mix(shaded, max(-facing, 0) * 1.2) * (1 + max(facing, 0) * 0.9 + grain(at, light))
  lit.mix(burrow, hole(at, light)) * light.color + rgb(1, 0.95, 0.85) * glint(at, light)
}

// This runs from 0 to 1 across each dune, whose crest is at 0.7.
fn dune_phase(at: Vec2) -> F32 {
  along = at.cross(downwind)
  bend = sin(along * 0.012 + 2.2) * 42 + noise(at * 0.006 + 3) * 110
  fract((at.dot(downwind) + bend) / 330 + 0.02)
}

// Two trains of ripples fade into each other, so that the ridges fork as real ones do.
fn ripple_slope(at: Vec2) -> F32 {
  phase = at.dot(downwind) * 0.8 + noise(at * 0.016) * 17 + noise(at * 0.07) * 2.6
  other = phase * 1.13 + at.cross(downwind) * 0.06
  blend = smoothstep(0.35, 0.65, noise(at * 0.03 + 40))
  mix(ripple(phase), ripple(other), blend) * (0.35 + noise(at * 0.009 + 90))
}

// A ripple climbs gently, and then drops steeply.
fn ripple(phase: F32) -> F32 { cos(phase) - cos(phase * 2) * 0.35 }

// The sand that the ants have dug out lies in a ring around their door.
fn mound_slope(at: Vec2) -> Vec2 {
  from_rim = (at.length() - 10) / 5
  at.normalize_or_zero() * (from_rim * exp(-from_rim * from_rim) * -2.4)
}

fn hole(at: Vec2, light: Light) -> F32 {
  smoothstep(
    5.6,
    3.6,
    (at + light.slant.normalize_or_zero() * 0.5).length() + noise(at * 0.6) * 0.9,
  )
}

// The finest grains only show from close up, since they'd flicker from farther away.
fn grain(at: Vec2, light: Light) -> F32 {
  coarse = noise(at.rotate(vec2(1.1, 0.7))) - 0.5
  fine = (noise(at.rotate(vec2(2.6, 3.9))) - 0.5) * smoothstep(0.35, 0.1, light.pixel)
  coarse * 0.09 + fine * 0.2
}

// Here and there, a grain of quartz catches the sun or the moon.
fn glint(at: Vec2, light: Light) -> F32 {
  cell = (at / 9).map(floor)
  (chance, beat) = (noise(cell), noise(cell + 500))
  center = (cell + vec2(beat, fract(chance * 91)) * 0.8 + 0.1) * 9
  twinkle = max(sin(light.time * (0.6 + beat) + beat * 80), 0).powi(12)
  light.coverage((at - center).length() - 0.25) * twinkle * smoothstep(0.7, 1, chance) * 0.7
}
