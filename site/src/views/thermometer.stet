// Where she enters the developer's temperature, and is told if her table doesn't cover it.
import icons { Icon }
import ../rules/development { Development }
import ../rules/time_table { side }
import ../state/keys
import ../state/saved
import ../state/timer

const nudges: List<(Text, i8)> = [("−0.5", -5), ("−0.1", -1), ("+0.1", 1), ("+0.5", 5)]

pub view Thermometer() {
  // What's in the field, until it has been taken as a reading.
  var typed: Text? = none
  var is_refused = false

  fn enter() {
    text = @typed else return
    reading = saved.scale.parse(text)
    @is_refused = reading is none
    timer.take_reading(reading else return)
    @typed = none
  }

  // What she has typed is entered first, so that the timer's key acts on it.
  fn hear(event: KeyEvent) {
    if event.key == "Enter" or keys.is_timer_key(event) { enter() }
    keys.hear_from(:thermometer(@is_refused), event)
  }

  task show_newer_reading {
    restart on saved.room.setup.temperature

    @typed = none
    @is_refused = false
  }

  <div class="thermometer">
    <div class="reading">
      <label for="temperature">"Developer temperature"</label>
      <input
        id="temperature"
        inputmode="decimal"
        autocomplete="off"
        aria-invalid={@is_refused}
        value={@typed else saved.scale.number(saved.room.setup.temperature)}
        on.input={(@typed, @is_refused) = (value, false)}
        on.blur={enter()}
        on.keydown={hear(event)}
      />
      <span>{saved.scale.symbol}</span>
    </div>
    <small role="status" class.danger={@is_refused}>
      if @is_refused {
        "{saved.scale.advice()}"
      } else if @typed is not none {
        "Press Enter to use this reading."
      }
    </small>
    <div class="nudges">
      for (label, tenths) in nudges key label {
        <button on.click={timer.nudge(tenths)}>{label}</button>
      }
    </div>
  </div>
}

pub view TableFlag(development: Development) {
  live latest = development.latest

  if @latest.fit != :inside and timer.takes_readings {
    rows = development.time_table
    nearest = if @latest.fit == :too_cold { rows.coldest() } else { rows.warmest() }
    <p class="flag" role="alert">
      <Icon name={icons.triangle_alert}/>
      <span>
        <strong>
          "{saved.scale.show(@latest.temperature)} is {side(@latest.fit)} your table. "
        </strong>
        "The timer is using your time for {saved.scale.show(nearest.temperature)}, and guesses no further."
      </span>
    </p>
  } else if development.has_left_table() {
    <p class="flag">
      <Icon name={icons.triangle_alert}/>"An earlier reading was outside your table."
    </p>
  }
}
