// A card with the numbers that the followed ant keeps in her head, and how wrong they are.
import icons { Icon }
import ../desert/forager { Activity }
import ../desert/outlook { Outlook }
import ../desert/world { Identity }
import ../rules/grid { Offset }
import ../rules/heat
import ./session
import ./viewport
import ./watched

// The card's `tabindex` gives it the focus when a button that had it goes.
pub view Card(who: Identity) {
  <aside aria-label="The followed ant" tabindex="-1" on.wheel={viewport.turn_wheel(event)}>
    <header>
      <h2>"Forager {who.number}"</h2>
      <button class="ghost icon small" aria-label="Stop following" on.click={session.follow_none()}>
        <Icon name={icons.x}/>
      </button>
    </header>
    if watched.is_followed_lost { <p>"Lost to the heat"</p> } else { <Figures id={who.id}/> }
  </aside>
}

view Figures(id: Int) {
  live worker = watched.world.foragers[id]
  live cost = @worker.ant.return_cost(watched.world.day.sun())

  <p>{describe(@worker.activity, @worker.has_morsel)}</p>
  <dl>
    <dt>"Sum of steps"</dt><dd>{in_words(@worker.ant.reckoning.sum)}</dd>
    <dt>"So home is"</dt><dd>"{@worker.ant.reckoning.sum.steps().with_noun("step")} away"</dd>
    <dt class="body">"Body"</dt><dd>"{heat.celsius(@worker.ant.heat).to_fixed(1)} °C"</dd>
    <dt class="cost">"Return adds"</dt><dd>"{heat.degrees(@cost).to_fixed(1)} °C"</dd>
    <dt class="spare">"To spare"</dt>
    <dd>"{heat.degrees(max(@worker.ant.margin() - @cost, 0)).to_fixed(1)} °C"</dd>
  </dl>
  <div class="gauge">
    <div class="body" style.width="{percent_of_limit(@worker.ant.heat)}%"></div>
    <div class="cost" style.width="{percent_of_limit(@cost)}%"></div>
  </div>
  if @worker.is_out() and @worker.ant.errand == :foraging {
    <small>"When the bar is full, the red circle has reached her, and she turns back."</small>
  }
  if @worker.ant.was_carried {
    <dl class="error">
      <dt>"Carried"</dt><dd>{in_words(@worker.ant.error())}</dd>
      <dt>"So she's out by"</dt><dd>{@worker.ant.error().steps().with_noun("step")}</dd>
    </dl>
  }
  if watched.followed_outlook is some(her_outlook) {
    <strong class="outlook" class.grim={is_grim(her_outlook)}>{foretell(her_outlook)}</strong>
  }
  if watched.world.can_put_back(id) {
    <button class="put-back" on.click={watched.change((edit world) => world.put_back(id))}>
      "Put her back"
    </button>
  } else if watched.world.has_landed(id) {
    <div class="too-hot">"Too hot to put back"</div>
  }
}

fn foretell(her_outlook: Outlook) -> Text {
  match her_outlook {
    :likely_home => "Likely to find the nest"
    :likely_faint => "Likely to faint without shade"
    :foreseen(course) => match course.fate {
      :home => "Home in {course.seconds()} s"
      :faints => "Faints in {course.seconds()} s"
      :lost => "Lost in {course.seconds()} s"
      :still_out => "Still out in {outlook.minutes_ahead} minutes"
    }
  }
}

fn is_grim(her_outlook: Outlook) -> Bool {
  her_outlook is :likely_faint
    or (her_outlook is :foreseen(course) and course.fate is :faints | :lost)
}

table describe(activity: Activity, has_morsel: Bool) -> Str {
  :indoors   | _     => "Resting in the nest"
  :wandering | _     => "Looking for food"
  :returning | true  => "Running home with a morsel"
  :returning | false => "Running home with nothing"
  :searching | _     => "The nest isn't here. Searching"
  :detouring | _     => "Making for the shade"
  :cooling   | _     => "Cooling off"
  :carried   | _     => "In the air, counting nothing"
  :fainted   | _     => "Fainted. Only shade can save her"
}

fn in_words(sum: Offset) -> Text {
  across = if sum.x < 0 { "west" } else { "east" }
  down = if sum.y < 0 { "north" } else { "south" }
  "{nearest_steps(sum.x)} {across}, {nearest_steps(sum.y)} {down}"
}

fn nearest_steps(grains: Int) -> Int { (grains.abs() + grid.stride / 2) / grid.stride }

fn percent_of_limit(amount: Int) -> F64 { F64(amount) * 100.0 / F64(heat.limit) }

expect in_words(Offset { x: 1249, y: -350 }) == "12 east, 4 north"
expect in_words(Offset { x: -100, y: 700 }) == "1 west, 7 south"
