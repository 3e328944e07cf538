import test_tabs { BrowserTab, open_tab, wait }
import ../hands { QuietDevice, answer, countdown, pour_developer }
import ./device { Device }

with test_tabs, Device = QuietDevice {}, ClockSetting = SettableClock {}

const warning = "The device's clock was set back. Time this bath by another clock."

shared type SettableClock { ahead: Duration = 0s }

SettableClock is ClockSetting {
  fn offset(self) -> Duration { @ahead }
}

fn set_clock_back(time: Duration) { ClockSetting.ahead -= time }

fn times_warned() -> Int {
  Device.announce.calls.count(call => call.args.words == warning)
}

fn end_bath_early(tab: BrowserTab) {
  tab.click("End bath early")
  tab.click("End it now")
}

test "the countdown follows the device's clock" {
  tab = open_tab("/")
  pour_developer(tab)
  wait(120s)
  set_clock_back(60s)
  wait(1.5s)
  expect countdown(tab) == "6:29"
}

test "a clock that's set back in mid-bath is flagged and spoken of once, until the bath is drained" {
  tab = open_tab("/")
  pour_developer(tab)
  wait(120s)
  expect not tab.is_visible(warning)
  set_clock_back(1h)
  wait(2s)
  expect tab.is_visible(warning)
  wait(60s)
  expect tab.is_visible(warning) and times_warned() == 1
  end_bath_early(tab)
  expect not tab.is_visible(warning)
  wait(1s)
  expect countdown(tab) == "1:00"
  answer(tab, "Pouring now")
  wait(9.5s)
  expect countdown(tab) == "0:50" and not tab.is_visible(warning) and times_warned() == 1
}

test "a page that's opened an hour before the pour is flagged" {
  first = open_tab("/")
  pour_developer(first)
  first.close()
  set_clock_back(1h)
  expect open_tab("/").is_visible(warning)
}
