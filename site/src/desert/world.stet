// The whole desert. It lives on the CPU, and the same seed always gives the same day.
import ./day { Day }

pub type World { pub readonly day: Day = Day {} }

pub fn World.new() -> World { World {} }

pub fn World.tick(edit self) { @day.advance() }
