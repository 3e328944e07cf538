import test_tabs { open_tab, wait }
import ../hands { QuietDevice, countdown, pour_developer }
import ./device { Device }

with test_tabs, Device = QuietDevice {}, ClockSetting = SettableClock {}

shared type SettableClock { ahead: Duration = 0s }

SettableClock is ClockSetting {
  fn offset(self) -> Duration { @ahead }
}

fn set_clock_back(time: Duration) { ClockSetting.ahead -= time }

test "the countdown follows the device's clock" {
  tab = open_tab("/")
  pour_developer(tab)
  wait(120s)
  set_clock_back(60s)
  wait(1.5s)
  expect countdown(tab) == "6:29"
}
