import random
import test_tabs { BrowserTab, css, open_tab, wait }
import ../hands { QuietDevice, abandon, answer, countdown, go_to, pour_developer }
import ./device { Device }

with test_tabs, Device = QuietDevice {}, ClockSetting = SettableClock {}

const warning = "The device's clock was set back. Time this bath by another clock."

shared type SettableClock { ahead: Duration = 0s }

SettableClock is ClockSetting {
  fn offset(self) -> Duration { @ahead }
}

fn set_clock_back(time: Duration) { ClockSetting.ahead -= time }

fn times_warned() -> Int {
  Device.announce.calls.count(call => call.args.words == warning)
}

fn end_bath_early(tab: BrowserTab) {
  tab.click("End bath early")
  tab.click("End it now")
}

test "the countdown follows the device's clock" {
  tab = open_tab("/")
  pour_developer(tab)
  wait(120s)
  set_clock_back(60s)
  wait(1.5s)
  expect countdown(tab) == "6:29"
}

test "a clock that's set back in mid-bath is flagged and spoken of once, until the bath is drained" {
  tab = open_tab("/")
  pour_developer(tab)
  wait(120s)
  expect not tab.is_visible(warning)
  set_clock_back(1h)
  wait(2s)
  expect tab.is_visible(warning)
  wait(60s)
  expect tab.is_visible(warning) and times_warned() == 1
  end_bath_early(tab)
  expect not tab.is_visible(warning)
  wait(1s)
  expect countdown(tab) == "1:00"
  answer(tab, "Pouring now")
  wait(9.5s)
  expect countdown(tab) == "0:50" and not tab.is_visible(warning) and times_warned() == 1
}

test "a page that's opened an hour before the pour is flagged" {
  first = open_tab("/")
  pour_developer(first)
  first.close()
  set_clock_back(1h)
  expect open_tab("/").is_visible(warning)
}

// A negative step sets the clock forward.
const steps_back: List<Duration> = [0s, 1s, 4.9s, 5s, 6s, 20s, 3m, 1h, 0s - 7s, 0s - 1h]

// What she knows, having set the clock herself. While a bath is in the tank, `stamp` is the latest
// time that the device has shown at its pour or at a reading.
data Witness {
  presses: Int = 0,
  stamp: Moment? = none,
  is_flagged: Bool = false,
  warnings: Int = 0,
}

fn Witness.raise_flag(edit self) {
  if not @is_flagged { @warnings += 1 }
  @is_flagged = true
}

// A run takes ten presses from one Begin to the next. Each even one up to the eighth pours a bath.
fn go_on(edit witness: Witness, tab: BrowserTab) {
  if tab.is_visible("End bath early") { end_bath_early(tab) } else { tab.click(css("#big-key")) }
  witness.presses = (witness.presses + 1) % 10
  witness.stamp = if witness.presses is 2 | 4 | 6 | 8 { read() } else { none }
  witness.is_flagged = false
}

fn meddle(edit witness: Witness, tab: BrowserTab, edit dice: random.Rng) {
  step = steps_back[dice.below(steps_back.size)]
  match dice.below(16) {
    0..=3 => go_on(edit witness, tab)
    4..=8 => {
      set_clock_back(step)
      if witness.stamp is not none and step >= 5s { witness.raise_flag() }
    }
    9..=11 => {
      set_clock_back(step)
      tab.reload()
      tab.click(css("h1"))
      witness.is_flagged = false
      if witness.stamp is some(stamp) and stamp - read() >= 5s { witness.raise_flag() }
    }
    12..=14 => if tab.is_visible("+0.1") {
      tab.click("+0.1")
      witness.stamp = witness.stamp.map(stamp => max(stamp, read()))
    }
    else => if tab.is_visible("Abandon") {
      abandon(tab)
      witness = Witness { warnings: witness.warnings }
    }
  }
}

test "whatever is done to the clock, just the baths that lost five seconds are flagged" {
  set_time_limit(180s)
  tab = open_tab("/")
  var witness = Witness {}, dice = random.new(each(0..8))
  for _ in 0..40 {
    meddle(edit witness, tab, edit dice)
    wait(2s)
    expect tab.is_visible(warning) == witness.is_flagged
    go_to(tab, "Log")
    wait((3000 + dice.below(10) * 100) * 1ms)
    expect tab.is_visible(warning) == witness.is_flagged and times_warned() == witness.warnings
    go_to(tab, "Timer")
  }
}
