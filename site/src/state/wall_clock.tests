import random
import test_tabs { BrowserTab, css, open_tab, wait }
import ../hands {
  QuietDevice, SettableClock, abandon, abandon_and_clear, answer, countdown, end_bath_early, go_to,
  pour_developer, use_baths,
}
import ./device { Device }

with test_tabs, Device = QuietDevice {}, ClockSetting = SettableClock {}

const warning = "The device's clock was set back. Time this bath by another clock."

fn set_clock_back(time: Duration) { ClockSetting.ahead -= time }

fn times_warned() -> Int {
  Device.announce.calls.count(call => call.args.words == warning)
}

test "the countdown follows the device's clock" {
  tab = open_tab("/")
  pour_developer(tab)
  wait(120s)
  set_clock_back(60s)
  wait(1.5s)
  expect countdown(tab) == "6:29"
}

test "a clock that's set back in mid-bath is flagged and spoken of once, until the bath is drained" {
  tab = open_tab("/")
  pour_developer(tab)
  wait(120s)
  expect not tab.is_visible(warning)
  set_clock_back(1h)
  wait(2s)
  expect tab.is_visible(warning)
  wait(60s)
  expect tab.is_visible(warning) and times_warned() == 1
  end_bath_early(tab)
  expect not tab.is_visible(warning)
  wait(1s)
  expect countdown(tab) == "1:00"
  answer(tab, "Pouring now")
  wait(9.5s)
  expect countdown(tab) == "0:50" and not tab.is_visible(warning) and times_warned() == 1
}

test "a page that's opened an hour before the pour is flagged" {
  first = open_tab("/")
  pour_developer(first)
  first.close()
  set_clock_back(1h)
  expect open_tab("/").is_visible(warning)
}

test "a page that's opened five seconds before the latest reading is flagged, and four is let be" {
  (step, is_flagged) = each((5s, true), (4s, false))
  tab = open_tab("/")
  pour_developer(tab)
  wait(120s)
  tab.click("+0.1")
  set_clock_back(step)
  tab.reload()
  expect tab.is_visible(warning) == is_flagged
}

test "a page that's opened three minutes later has lost nothing, and isn't flagged" {
  first = open_tab("/")
  pour_developer(first)
  first.close()
  wait(180s)
  tab = open_tab("/")
  expect countdown(tab) == "4:30" and not tab.is_visible(warning)
}

test "a rehearsal isn't flagged, and nor is the real run after one that's broken off" {
  set_time_limit(120s)
  tab = open_tab("/")
  tab.click("Rehearse at 10× speed")
  for time in [45s, 6s, 30s, 61s] {
    tab.click("Pouring now")
    wait(time)
    expect not tab.is_visible(warning)
    answer(tab, "Tank is empty")
  }

  answer(tab, "Next roll")
  tab.click("Rehearse at 10× speed")
  answer(tab, "Pouring now")
  wait(20s)
  tab.click("+0.5")
  tab.click("End rehearsal")
  pour_developer(tab)
  wait(10.5s)
  expect countdown(tab) == "7:20" and not tab.is_visible(warning) and times_warned() == 0
}

test "in a rehearsal, it takes five of the device's seconds, and the flag ends with it" {
  tab = open_tab("/")
  tab.click("Rehearse at 10× speed")
  answer(tab, "Pouring now")
  set_clock_back(4s)
  wait(2s)
  expect not tab.is_visible(warning)
  set_clock_back(5s)
  wait(2s)
  expect tab.is_visible(warning)
  tab.click("End rehearsal")
  pour_developer(tab)
  wait(2s)
  expect not tab.is_visible(warning)
}

test "each open tab is flagged, even once the clock is put right, until either abandons the run" {
  (first, second) = (open_tab("/"), open_tab("/"))
  pour_developer(first)
  wait(60s)
  for step in [30s, 0s - 30s] {
    set_clock_back(step)
    wait(2s)
    expect first.is_visible(warning) and second.is_visible(warning)
  }

  abandon(second)
  expect not first.is_visible(warning) and not second.is_visible(warning)
}

test "a muted page keeps the warning until it can be heard, and then says it once" {
  tab = open_tab("/")
  tab.click("Mute")
  pour_developer(tab)
  set_clock_back(1h)
  wait(20s)
  expect tab.is_visible(warning) and times_warned() == 0
  for _ in 0..3 { tab.click("Mute") }
  expect times_warned() == 1
}

test "the warning and the calls around it don't cut each other off" {
  tab = open_tab("/")
  pour_developer(tab)
  wait(75.5s)
  heard_before = Device.announce.calls.size

  // This lands two seconds before the end of an agitation.
  set_clock_back(8s)
  wait(55s)
  heard = Device.announce.calls[heard_before..].map(call => (call.args.words, call.args.interrupt))
  expect heard == [("Agitate", true), (warning, false), ("Let it rest", false), ("Agitate", true)]
}

test "while the countdown is frozen, the page still wakes only about twice a second" {
  tab = open_tab("/")
  pour_developer(tab)
  set_clock_back(1h)
  tab.click("+0.5")
  reads_before = ClockSetting.offset.calls.size
  wait(2s)
  expect 2 <= ClockSetting.offset.calls.size - reads_before <= 4
}

// A negative step sets the clock forward.
const steps_back: List<Duration> = [0s, 1s, 4.9s, 5s, 6s, 20s, 3m, 1h, 0s - 7s, 0s - 1h]

// What she knows, having set the clock herself. While a bath is in the tank, `stamp` is the latest
// time that the device has shown at its pour or at a reading.
data Witness {
  presses: Int = 0,
  stamp: Moment? = none,
  is_flagged: Bool = false,
  warnings: Int = 0,
}

fn Witness.raise_flag(edit self) {
  if not @is_flagged { @warnings += 1 }
  @is_flagged = true
}

// A run takes ten presses from one Begin to the next. Each even one up to the eighth pours a bath.
fn go_on(edit witness: Witness, tab: BrowserTab) {
  if tab.is_visible("End bath early") { end_bath_early(tab) } else { tab.click(css("#big-key")) }
  witness.presses = (witness.presses + 1) % 10
  witness.stamp = if witness.presses is 2 | 4 | 6 | 8 { read() } else { none }
  witness.is_flagged = false
}

fn meddle(edit witness: Witness, tab: BrowserTab, edit dice: random.Rng) {
  step = steps_back[dice.below(steps_back.size)]
  match dice.below(16) {
    0..=3 => go_on(edit witness, tab)
    4..=8 => {
      set_clock_back(step)
      if witness.stamp is not none and step >= 5s { witness.raise_flag() }
    }
    9..=11 => {
      set_clock_back(step)
      tab.reload()
      tab.click(css("h1"))
      witness.is_flagged = false
      if witness.stamp is some(stamp) and stamp - read() >= 5s { witness.raise_flag() }
    }
    12..=14 => if tab.is_visible("+0.1") {
      tab.click("+0.1")
      witness.stamp = witness.stamp.map(stamp => max(stamp, read()))
    }
    else => if tab.is_visible("Abandon") {
      abandon_and_clear(tab)
      witness = Witness { warnings: witness.warnings }
    }
  }
}

test "whatever is done to the clock, just the baths that lost five seconds are flagged" {
  set_time_limit(180s)
  tab = open_tab("/")
  var witness = Witness {}, dice = random.new(each(0..8))
  for _ in 0..40 {
    meddle(edit witness, tab, edit dice)
    wait(2s)
    expect tab.is_visible(warning) == witness.is_flagged
    go_to(tab, "Log")
    wait((3000 + dice.below(10) * 100) * 1ms)
    expect tab.is_visible(warning) == witness.is_flagged and times_warned() == witness.warnings
    go_to(tab, "Timer")
  }
}

test "a reading in the presoak leaves nothing for the clock to be behind, and one after it does" {
  tab = open_tab("/")
  use_baths(tab, ["Presoak 5:00", "Develop"])
  answer(tab, "Begin")
  for is_flagged in [false, true] {
    tab.click("Pouring now")
    wait(120s)
    tab.click("+0.1")
    set_clock_back(30s)
    tab.reload()
    expect tab.is_visible(warning) == is_flagged
    end_bath_early(tab)
    wait(1s)
  }
}
