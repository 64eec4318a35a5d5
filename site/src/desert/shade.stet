// The shade that the viewer offers: planted stalks, and the shadow of one palm frond.
import shading { Vec2 }
import ../rules/heat { Cover, Heat, Sun }

pub const most_stalks = 8
pub const stalk_radius = 14
pub const frond_radius = 32

// An ant notices shade when its edge is this many steps away.
const sight_steps = 70

// `age` is in ticks.
pub data Stalk { at: Vec2, age: Int = 0 }

pub data Patch { at: Vec2, radius: F32 }

pub type Shade { pub readonly stalks: List<Stalk> = [], pub frond: Vec2? = none }

pub fn Shade.new() -> Shade { Shade {} }

pub fn Shade.is_empty(self) -> Bool { @stalks.is_empty() and @frond is none }

pub fn Shade.tick(edit self) {
  for edit stalk in @stalks { stalk.age += 1 }
}

// Pulls up the nearest stalk if it shades this place, or else plants one. With none to spare, the
// oldest is moved.
pub fn Shade.plant_or_pull(edit self, place: Vec2) {
  nearest = @stalks.min_by(stalk => stalk.patch().steps_from(place))?.patch()
  if nearest is some(patch) and patch.covers(place) {
    @stalks.retain(stalk => stalk.at != patch.at)
    return
  }

  if @stalks.size == most_stalks { _ = @stalks.remove(0) }
  @stalks.push(Stalk { at: place })
}

fn Stalk.patch(self) -> Patch { Patch { at: @at, radius: stalk_radius } }

fn Shade.frond_patch(self) -> Patch? { Patch { at: try @frond, radius: frond_radius } }

pub fn Patch.steps_from(self, place: Vec2) -> F32 { (@at - place).length() - @radius }

fn Patch.covers(self, place: Vec2) -> Bool { (@at - place).length() < @radius }

// The edge of a stalk's shade or the frond's is less than this many steps away.
pub spec fn Shade.is_within(self, steps: F32, place: Vec2) -> Bool {
  (any stalk in @stalks { (stalk.at - place).length() - 14 < steps })
    or (@frond is some(center) and (center - place).length() - 32 < steps)
}

spec fn Shade.has(self, patch: Patch) -> Bool {
  (any stalk in @stalks { identical(stalk.patch(), patch) }) or identical(@frond_patch(), patch)
}

// The nearest patch of shade, if it's in sight. An ant at a stalk has no use for the frond.
pub fn Shade.seen_from(self, place: Vec2) -> Patch? {
  claim if result is some(patch) { @has(patch) and patch.steps_from(place) < 70 }

  var patches = @stalks.map(stalk => stalk.patch())
  if @frond_patch() is some(frond) and @cover_at(place) != :stalk { patches.push(frond) }

  nearest = try patches.min_by(patch => patch.steps_from(place))
  if nearest.steps_from(place) < sight_steps { nearest } else { none }
}

// From a place that only the frond shades, this is the nearest of the stalks that it covers.
pub fn Shade.covered_stalk_from(self, place: Vec2) -> Vec2? {
  frond = try @frond_patch()
  if @cover_at(place) != :shadow { return none }

  covered = @stalks.filter(stalk => frond.covers(stalk.at))
  covered.min_by(stalk => stalk.patch().steps_from(place))?.at
}

// Where patches overlap, the one that cools fastest counts.
pub fn Shade.cover_at(self, place: Vec2) -> Cover {
  // A stalk shades what's within 14 steps of it, and the frond what's within 32.
  spec is_at_stalk = any stalk in @stalks { (stalk.at - place).length() < 14 }
  spec is_under_frond = @frond is some(center) and (center - place).length() < 32
  claim (result == :stalk) == is_at_stalk
  claim (result == :open_sand) == (not is_at_stalk and not is_under_frond)

  if @stalks.any(stalk => stalk.patch().covers(place)) { return :stalk }
  if @frond_patch() is some(frond) and frond.covers(place) { return :shadow }
  :open_sand
}

// Adding stalks or the frond never makes a place worse for cooling. So where patches overlap, they
// cool at least as fast as any one of them would alone.
pub proof fn more_shade_is_never_worse(
  less: Shade,
  more: Shade,
  place: Vec2,
  body: Heat,
  sun: Sun,
) {
  require every stalk in less.stalks {
    any other in more.stalks { identical(other.at, stalk.at) }
  }

  require less.frond is none or identical(more.frond, less.frond)
  claim heat.after_step(body, sun, more.cover_at(place))
    <= heat.after_step(body, sun, less.cover_at(place))
}
