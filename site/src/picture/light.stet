// Everything is lit by the same sun and sky, which makes the parts look like one place.
import shading { Rgb, Vec2, mix, rgb, smoothstep, vec2, white }
import ../desert/day { Day }

// `slant` reaches from the foot of something that's one step tall to the tip of its shadow.
// `pixel` is the width of one of the screen's pixels, in steps. `glare` and `dark` run from 0 to 1.
// `pen` scales the width of drawn lines, which would look clumsy if they grew with the zoom.
pub data Light { color: Rgb, slant: Vec2, glare: F32, dark: F32, time: F32, pixel: F32, pen: F32 }

// Only the blue of the sky reaches into a shadow.
const sky = rgb(0.3, 0.33, 0.72)

pub fn Light.new(day: Day, time: F32, pixel: F32, zoom: F32) -> Light {
  night = day.night_progress()
  from_noon = min(night, 1 - night)
  (low, dark) = (smoothstep(0, 0.2, from_noon), smoothstep(0.14, 0.34, from_noon))
  midday = white.mix(rgb(1.12, 1.2, 1.3), day.glare())
  eastward = mix(1, -1, smoothstep(0.35, 0.65, night))
  Light {
    color: midday.mix(rgb(0.95, 0.5, 0.5), low).mix(rgb(0.035, 0.11, 0.85), dark),
    slant: vec2(0.3, 0.4).mix(vec2(eastward * 1.6, 0.6), low),
    glare: day.glare(),
    dark,
    time,
    pixel,
    pen: zoom.pow(-0.4),
  }
}

// How much of a pixel a shape covers, when the pixel is this far outside its outline.
pub fn Light.coverage(self, outside: F32) -> F32 {
  smoothstep(@pixel * 0.8, @pixel * -0.8, outside)
}

// What a shadow of this depth, from 0 to 1, multiplies a color by.
pub fn shadow(depth: F32) -> Rgb { white.mix(sky, depth) }
