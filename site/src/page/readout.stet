// The words that are written on the sand: the time, the day's tally, and the key to the tracks.
import ./session

pub view Readout() {
  <header class="readout">
    <h1>"Ten Minutes of Noon"</h1>
    <p class="clock">{session.world.day.clock()}</p>
    if session.world.day.is_noon() { <p>"Sand at {session.world.day.sand_celsius()} °C"</p> }
    <p>"{session.world.gathered.with_noun("morsel")} brought home"</p>
    if session.world.perished > 0 {
      <p>"{session.world.perished.with_noun("ant")} lost to the heat"</p>
    }
  </header>
}

pub view Key() {
  <ul class="key" aria-label="Key to the tracks">
    <li class="wandering">"wandering out"</li>
    <li class="returning">"running home"</li>
    <li class="detouring">"seeking shade"</li>
    <li class="searching">"searching"</li>
  </ul>
}
