// The buttons along the bottom, and the keys that do the same things.
import icons { Icon }
import widgets/shortcuts { Command }
import ../desert/shade { Shade }
import ./about { About }
import ./session
import ./tools { Tool }
import ./viewport
import ./watched

table Control | label: Str            | shortcut: shortcuts.Keys {
  lift        | "Lift"                | "1"
  plant       | "Plant"               | "2"
  shade       | "Shade"               | "3"
  clear       | "Clear all shade"     | "c"
  next        | "Follow the next ant" | "n"
  pause       | "Pause"               | "p"
  hurry       | "Hurry"               | "h"
  about       | "About the ants"      | "?"
}

table hint(tool: Tool) -> Text {
  :lift  => "Drag an ant somewhere else, and see where she looks for home."
  :plant => "Tap to plant a cooling stalk, or to pull one up. You have {shade.most_stalks}."
  :shade => "Tap to cast a palm frond's shadow, and drag to move it."
}

live commands = Control.all.map(id => Command { id, label: id.label, keys: id.shortcut })
var shows_about = false
var listener = shortcuts.Listener()

pub fn press_key(event: KeyEvent) {
  if @listener.press(event, @commands) is some(control) { operate(control) }
}

fn operate(control: Control) {
  match control {
    :lift => tools.choose(:lift)
    :plant => tools.choose(:plant)
    :shade => tools.choose(:shade)
    :clear => watched.change((edit world) => { world.shade = Shade() })
    :next => session.follow_next()
    :pause => session.toggle_pause()
    :hurry => session.toggle_hurry()
    :about => @shows_about = true
  }
}

// In a small window, `children` stand on top of the hint, however many lines that takes.
pub view Toolbar(children: view()) {
  <footer>
    children()
    <p on.wheel={viewport.turn_wheel(event)}>{hint(tools.chosen)}</p>
    <div class="buttons">
      <Button control={:lift} is_on={tools.chosen == :lift}>
        <Icon name={icons.hand}/><span>"Lift"</span>
      </Button>
      <Button control={:plant} is_on={tools.chosen == :plant}>
        <Icon name={icons.sprout}/><span>"Plant"</span>
      </Button>
      <Button control={:shade} is_on={tools.chosen == :shade}>
        <Icon name={icons.tree_palm}/><span>"Shade"</span>
      </Button>
      <Button control={:clear}><Icon name={icons.eraser}/></Button>
      <Button control={:next}><Icon name={icons.footprints}/></Button>
      <Button control={:pause} is_on={session.is_paused}><Icon name={icons.pause}/></Button>
      <Button control={:hurry} is_on={session.is_hurried}><Icon name={icons.fast_forward}/></Button>
      <Button control={:about}><Icon name={icons.info}/></Button>
    </div>
  </footer>
  if @shows_about {
    <About on.close={@shows_about = false}><shortcuts.Sheet commands={@commands}/></About>
  }
}

view Button(control: Control, is_on: Bool? = none, children: view()) {
  <button
    class="ghost"
    aria-label={control.label}
    aria-pressed={is_on}
    data-tip={control.label}
    data-tip-keys={control.shortcut.upper_ascii()}
    data-tip-side="top"
    on.click={operate(control)}
  >
    children()
  </button>
}
