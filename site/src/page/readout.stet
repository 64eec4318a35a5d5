// The words that are written on the sand: the time, the day's tally, the call for shade, and the
// key to the tracks.
import ./session

pub view Readout() {
  live fainted = session.world.foragers.count(worker => worker.needs_shade())

  <header class="readout">
    <h1>"Ten Minutes of Noon"</h1>
    <p class="clock">{session.world.day.clock()}</p>
    if session.world.day.is_noon() { <p>"Sand at {session.world.day.sand_celsius()} °C"</p> }
    <p>"{session.world.tally.gathered.with_noun("morsel")} brought home"</p>
    if session.world.tally.lost > 0 {
      <p>"{session.world.tally.lost.with_noun("ant")} lost to the heat"</p>
    }
    if session.world.day.number > 1 { <p>"The best noon brought {session.world.tally.best}"</p> }
    <div role="status">
      if @fainted > 0 {
        <button on.click={session.follow_most_urgent()}>
          "{@fainted.with_noun("ant needs", "ants need")} shade!"
        </button>
      }
    </div>
  </header>
}

pub view Key() {
  <ul class="key" aria-label="Key to the tracks">
    <li class="wandering">"wandering out"</li>
    <li class="returning">"running home"</li>
    <li class="detouring">"seeking shade"</li>
    <li class="searching">"searching"</li>
    <li class="ahead">"her way ahead"</li>
    <li class="faint">"where she'll faint"</li>
    <li class="reach">"as far as she can search"</li>
  </ul>
}
