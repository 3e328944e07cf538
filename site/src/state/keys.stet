// The keyboard, on which the space bar is the big key.
import widgets/shortcuts { Command }
import ./timer

pub type Key = big_key | warmer | colder

// These are the keys that work now.
pub live commands: List<Command<Key>> = [
  Command { id: Key.big_key, label: "Big key", keys: "space" },
  Command { id: Key.warmer, label: "0.1° warmer", keys: "up" },
  Command { id: Key.colder, label: "0.1° colder", keys: "down" },
].filter(command => command.id == :big_key or timer.takes_readings)

var listener = shortcuts.Listener()

pub fn hear(event: KeyEvent) {
  pressed = @listener.press(event, @commands) else return
  match pressed {
    // Something that's leaning on the space bar presses it only once.
    :big_key => if not event.repeat { timer.press_key() }
    :warmer => timer.nudge(1)
    :colder => timer.nudge(-1)
  }
}

// For a field that has no use for the timer's keys, so that they go on working while it has the
// focus.
pub fn hear_from_field(event: KeyEvent) { hear(KeyEvent { ..event, in_text_field: false }) }
