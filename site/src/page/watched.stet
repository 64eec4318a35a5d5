// The world that the page shows, the ant that's followed in it, and her outlook. Only this file can
// change them, and each way that it offers leaves the outlook true. So other files needn't think of
// that, and a new act of the viewer's is just another call of `change`.
import shading { Vec2 }
import ../desert/outlook { Outlook }
import ../desert/world { Identity, World, forager_count }

pub var world = World.opening()

// The page opens on the last ant to have set out, who'll soon have to turn back.
pub var followed: Identity? = @world.identify(forager_count - 1)
pub live is_followed_lost = @followed is some(who) and @world.has_lost(who)

// Her place in the colony. This is none once she's lost, since another then has it.
pub live followed_id: Int? = if @is_followed_lost { none } else { @followed?.id }

// This isn't a live value, since it's too slow to work out afresh at each frame.
pub var followed_outlook: Outlook? = none

// With no `ticks_passed`, something else has happened, and none of the old outlook can be kept.
fn look_ahead(ticks_passed: Int? = none) {
  match (@followed_id, ticks_passed) {
    (none, _) => @followed_outlook = none
    (some(id), none) => @followed_outlook = outlook.of(@world, id)
    (some(id), some(ticks)) => outlook.renew(edit @followed_outlook, @world, id, ticks)
  }
}

pub fn change(act: fn(edit World)) {
  act(edit @world)
  look_ahead()
}

pub fn follow(id: Int?) {
  @followed = id.map(chosen => @world.identify(chosen))
  look_ahead()
}

pub fn run(ticks: Int) {
  for _ in 0..ticks { @world.tick() }
  if ticks > 0 { look_ahead(ticks_passed: ticks) }
}

// A held ant's outlook is for letting go, so neither of these two changes it.
pub fn pick_up(place: Vec2, reach: F32) { @world.pick_up(place, reach) }

pub fn set_down() { @world.set_down() }
