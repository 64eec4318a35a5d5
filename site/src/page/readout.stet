// The words that are written on the sand: the time, the day's tally, the call for shade, and the
// key to the tracks.
import ./session
import ./watched

pub view Readout() {
  live fainted = watched.world.foragers.count(worker => worker.needs_shade())

  <header class="readout">
    <h1>"Ten Minutes of Noon"</h1>
    <p class="clock">{watched.world.day.clock()}</p>
    if watched.world.day.is_noon() { <p>"Sand at {watched.world.day.sand_celsius()} °C"</p> }
    <p>"{watched.world.tally.gathered.with_noun("morsel")} brought home"</p>
    if watched.world.tally.lost > 0 {
      <p>"{watched.world.tally.lost.with_noun("ant")} lost to the heat"</p>
    }
    if watched.world.day.number > 1 { <p>"The best noon brought {watched.world.tally.best}"</p> }
    <div role="status">
      if @fainted > 0 {
        <button on.click={session.follow_most_urgent()}>
          "{@fainted.with_noun("ant needs", "ants need")} shade!"
        </button>
      }
    </div>
  </header>
}

pub view Key() {
  <ul class="key" aria-label="Key to the tracks">
    <li class="wandering">"wandering out"</li>
    <li class="returning">"running home"</li>
    <li class="detouring">"seeking shade"</li>
    <li class="searching">"searching"</li>
    <li class="ahead">"her way ahead"</li>
    <li class="faint">"where she'll faint"</li>
    <li class="reach">"as far as she can search"</li>
  </ul>
}
