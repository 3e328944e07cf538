import icons { Icon }
import site
import widgets/dialog
import widgets/tabs
import ./rules/calls
import ./state/keys
import ./state/saved
import ./state/device { BrowserDevice, Device }
import ./state/timer
import ./state/voice
import ./state/wall_clock { ClockSetting, UntouchedClock }
import ./views/bottles_screen { BottlesScreen }
import ./views/log_screen { LogScreen }
import ./views/tables_screen { TablesScreen }
import ./views/timer_screen { TimerScreen }

// Darkrooms are often in basements, so the page opens without a network.
const config = site.Config { base: "./", offline: site.Offline {} }

with Device = BrowserDevice {}, ClockSetting = UntouchedClock {}

table Screen | title: Str {
  timer      | "Timer"
  tables     | "Tables & tank"
  bottles    | "Bottles"
  log        | "Log"
}

var screen = Screen.timer

// Anything that she entered on the other screens would be thrown away with a rehearsal.
live closed_screens =
  Screen.all.filter(other => saved.is_rehearsing and other != :timer).map(other => Int(other))

fn hear(event: KeyEvent) {
  voice.notice_touch()
  if @screen == :timer { keys.hear(event) }
}

view Page() {
  <div class="page dark" on.click={voice.notice_touch()} on.keydown={hear(event)}>
    <header class="masthead">
      <h1>"Darkroom Timer"</h1>
      <tabs.Tabs
        id="screens"
        aria-label="Screens"
        items={Screen.all}
        selected={@screen}
        disabled={@closed_screens}
        on.select={@screen = value}
      >
        view label(choice) { {choice.title} }
      </tabs.Tabs>
      <button
        class="ghost icon"
        aria-label="Mute"
        aria-pressed={voice.is_muted}
        on.click={voice.toggle()}
      >
        <Icon name={if voice.is_muted { icons.volume_x } else { icons.volume_2 }}/>
      </button>
    </header>
    <main>
      if saved.is_unreadable {
        <p class="flag" role="alert">
          "Your saved darkroom couldn't be read, so these are the examples."
        </p>
      }
      if voice.needs_touch {
        <p class="flag" role="alert">"Tap the page or press a key to hear the calls."</p>
      }
      if timer.is_clock_set_back {
        <p class="flag clock-flag" role="alert">
          <Icon name={icons.clock_alert}/>{calls.clock_warning}
        </p>
      }
      if @screen != :timer { <RunningReminder/> }
      <tabs.Panel id="screens">
        match @screen {
          :timer => <TimerScreen/>
          :tables => <TablesScreen/>
          :bottles => <BottlesScreen/>
          :log => <LogScreen/>
        }
      </tabs.Panel>
    </main>
    <dialog.ConfirmDialog/>
  </div>
}

// Keeps the call in sight on the other screens.
view RunningReminder() {
  if timer.is_running and timer.current is some(run) {
    <button class="plain reminder" on.click={@screen = :timer}>
      <strong>"{calls.countdown(run, timer.now)} · {calls.headline(run, timer.now)}"</strong>
      <span>"Back to the timer"</span>
    </button>
  }
}
