// The desert's clock. Noon lasts ten real minutes, and the rest of the day flashes by.
import math { pi }
import ../rules/heat { Sun }

// An ant takes one step in each tick.
pub const ticks_per_second = 30
pub const noon_ticks = 600 * ticks_per_second
pub const night_ticks = 32 * ticks_per_second

const night_phases: List<Text> = ["Dusk", "Night", "Dawn"]

// `tick` counts from five minutes to twelve.
pub data Day { number: Int = 1, tick: Int = 0 }

pub fn Day.advance(edit self) {
  @tick += 1
  if @tick == noon_ticks + night_ticks { self = Day { number: @number + 1 } }
}

pub fn Day.is_noon(self) -> Bool { @tick < noon_ticks }

// Each of these two runs from 0 to 1.
pub fn Day.noon_progress(self) -> F32 { F32(min(@tick, noon_ticks)) / F32(noon_ticks) }

pub fn Day.night_progress(self) -> F32 { F32(max(@tick - noon_ticks, 0)) / F32(night_ticks) }

// This is 1 at twelve o'clock, and 0 at both ends of the ten minutes.
pub fn Day.glare(self) -> F32 { max((@noon_progress() * pi).sin(), 0) }

pub fn Day.sun(self) -> Sun {
  range = heat.fiercest_sun - heat.mildest_sun
  heat.mildest_sun + (@glare() * F32(range)).round().to_int_clamped(0, range)
}

pub fn Day.sand_celsius(self) -> Int { 30 + @sun() / 4 }

pub fn Day.clock(self) -> Text {
  if not @is_noon() {
    return night_phases[(@tick - noon_ticks) * night_phases.size / night_ticks]
  }

  seconds = (11 * 60 + 55) * 60 + @tick / ticks_per_second
  "{seconds / 3600}:{(seconds / 60 % 60).zero_pad(2)}:{(seconds % 60).zero_pad(2)}"
}
