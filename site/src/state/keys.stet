// The keyboard, on which the space bar is the big key. The page sends its keys here while the timer
// is the screen that shows. A dialog keeps its own, and so does any field that isn't a `Field`.
import widgets/shortcuts { Command }
import ./timer

pub type Key = big_key | warmer | colder

// These are the keys that work now.
pub live commands: List<Command<Key>> = [
  Command { id: Key.big_key, label: "Big key", keys: "space" },
  Command { id: Key.warmer, label: "0.1° warmer", keys: "up" },
  Command { id: Key.colder, label: "0.1° colder", keys: "down" },
].filter(command => command.id == :big_key or timer.takes_readings)

var listener = shortcuts.Listener()

pub fn hear(event: KeyEvent) {
  pressed = @listener.press(event, @commands) else return
  match pressed {
    // Something that's leaning on the space bar presses it only once.
    :big_key => if not event.repeat { timer.press_key() }
    :warmer => timer.nudge(1)
    :colder => timer.nudge(-1)
  }
}

// The fields from which the timer's keys go on working, since a field keeps the focus after she has
// used it, and by the next press her hands are wet.
pub type Field = loading_list | change_bottles_list | thermometer(is_mistyped: Bool)

pub fn is_timer_key(event: KeyEvent) -> Bool { event.key is " " | "ArrowUp" | "ArrowDown" }

fn passes_on(field: Field, event: KeyEvent) -> Bool {
  match field {
    // A list that's open keeps all its keys, and their target is then one of its options.
    :loading_list => event.target_is_self and is_timer_key(event)
    :change_bottles_list => event.target_is_self and event.key == " "

    // A mistyped reading holds up the keys only while the film is still dry.
    :thermometer(is_mistyped) => {
      is_wet = timer.current is some(run) and run.pours() > 0
      is_timer_key(event) and (is_wet or not is_mistyped)
    }
  }
}

pub fn hear_from(field: Field, event: KeyEvent) {
  if passes_on(field, event) { hear(KeyEvent { ..event, in_text_field: false }) }
}
