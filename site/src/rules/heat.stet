// An ant's body heat, in ten-thousandths of a degree above the nest's 36 °C.

// An ant plans to be home before it reaches 43 °C.
pub const limit = 70_000

// It can bear more than that while it searches, but at 53.6 °C it faints.
pub const fainting = 176_000

pub const mildest_sun = 100
pub const fiercest_sun = 160

pub type Heat = Int where 0 <= it <= fainting

// The heat that open sand adds in the time of one step.
pub type Sun = Int where mildest_sun <= it <= fiercest_sun

pub type Cover = open_sand | shadow | stalk

const shadow_cooling = 260

// A stalk lifts an ant out of the hottest air, so it cools faster than a shadow does.
const stalk_cooling = 380

pub fn after_step(heat: Heat, sun: Sun, cover: Cover) -> Heat {
  // Shade never adds heat, and takes some away if there's any to take.
  claim if cover != :open_sand { result < heat or result == heat == 0 }
  claim if cover == :open_sand { result == min(heat + sun, fainting) }

  match cover {
    :open_sand => min(heat + sun, fainting)
    :shadow => max(heat - shadow_cooling, 0)
    :stalk => max(heat - stalk_cooling, 0)
  }
}

pub fn degrees(heat: Int) -> F64 { F64(heat) / 10_000.0 }

pub fn celsius(heat: Heat) -> F64 { 36.0 + degrees(heat) }

expect after_step(1000, 120, :open_sand) == 1120
expect after_step(1000, 120, :stalk) < after_step(1000, 120, :shadow) < 1000
expect celsius(fainting).to_fixed(1) == "53.6"
