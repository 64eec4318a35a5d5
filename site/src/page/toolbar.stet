// The buttons along the bottom, and the keys that do the same things.
import icons { Icon }
import widgets/shortcuts { Command }
import ./session

table Control | label: Str | shortcut: shortcuts.Keys {
  pause       | "Pause"    | "p"
  hurry       | "Hurry"    | "h"
}

live commands = Control.all.map(id => Command { id, label: id.label, keys: id.shortcut })
var listener = shortcuts.Listener()

pub fn press_key(event: KeyEvent) {
  if @listener.press(event, @commands) is some(control) { operate(control) }
}

fn operate(control: Control) {
  match control {
    :pause => session.toggle_pause()
    :hurry => session.toggle_hurry()
  }
}

pub view Toolbar() {
  <footer>
    <div class="buttons">
      <Button control={:pause} is_on={session.is_paused}><Icon name={icons.pause}/></Button>
      <Button control={:hurry} is_on={session.is_hurried}><Icon name={icons.fast_forward}/></Button>
    </div>
  </footer>
}

view Button(control: Control, is_on: Bool? = none, children: view()) {
  <button
    class="ghost"
    aria-label={control.label}
    aria-pressed={is_on}
    data-tip={control.label}
    data-tip-keys={control.shortcut.upper_ascii()}
    data-tip-side="top"
    on.click={operate(control)}
  >
    children()
  </button>
}
