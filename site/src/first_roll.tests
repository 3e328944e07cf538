// README.md's worked example, step by step. Keep the two alike.
import test_tabs { css, open_tab, wait }
import ./hands { QuietDevice, answer, bath_times, call, countdown, logged, rolls_used }
import ./state/device { Device }

with test_tabs, Device = QuietDevice {}

test "a first roll goes as README.md shows" {
  tab = open_tab("/")
  expect bath_times(tab) == ["7:30", "1:00", "5:00", "10:00"]
  answer(tab, "Begin")
  expect call(tab) == "Pour in the developer: 600 ml from D-76 stock."

  tab.click("Pouring now")
  expect countdown(tab) == "7:30" and call(tab).starts_with("Agitate")
  wait(40s)
  expect call(tab).starts_with("Let it rest")

  // She presses each key at some moment in the second that README.md names.
  tab.type("Developer temperature", "24")
  wait(140s + each(0ms, 400ms, 900ms))
  expect countdown(tab) == "4:30"
  tab.press("enter")
  expect tab.texts(css(".face")) == ["3:00 40% done"]

  wait(170s)
  expect countdown(tab) == "0:10" and call(tab).starts_with("Pour out the developer")
  wait(10s)
  expect countdown(tab) == "0:00"
  answer(tab, "Tank is empty")

  for time in [60s, 300s, 600s] {
    tab.click("Pouring now")
    wait(time)
    expect countdown(tab) == "0:00"
    answer(tab, "Tank is empty")
  }

  expect call(tab).starts_with("Hang it up to dry")
  expect rolls_used(tab) == ["1 of 4", "1 of 15", "1 of 24"]
  expect logged(tab) == ["20.0–24.0 °C", "6:00", "D-76 stock, Citric stop, Rapid fixer", "Finished"]

  answer(tab, "Next roll")
  expect bath_times(tab) == ["5:30", "1:00", "5:12", "10:00"]
}
