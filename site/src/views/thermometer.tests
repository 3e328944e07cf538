import test_tabs { css, open_tab, wait }
import ../hands {
  QuietDevice, answer, bath_times, countdown, enter_reading, logged, pour_developer,
}
import ../state/device { Device }

with test_tabs, Device = QuietDevice {}

test "before the pour, a reading sets the whole time" {
  tab = open_tab("/")
  enter_reading(tab, "21")
  expect countdown(tab) == "6:50"
  answer(tab, "Begin")
  wait(1m)
  for label in ["−0.5", "−0.5", "−0.5", "+0.1", "−0.1"] { tab.click(label) }
  expect tab.value("Developer temperature") == "19.5"
  expect bath_times(tab) == ["7:53", "1:00", "5:00", "10:00"]
}

test "after the pour, it changes only the time to come" {
  tab = open_tab("/")
  pour_developer(tab)
  wait(180.5s)
  expect tab.texts(css(".face")) == ["4:30 40% done"]
  enter_reading(tab, "24")
  expect tab.texts(css(".face")) == ["3:00 40% done"]
  tab.reload()
  wait(60s)
  enter_reading(tab, "18")
  expect tab.texts(css(".face")) == ["3:36 60% done"]
}

test "a temperature outside the table is flagged, and the flag isn't forgotten" {
  tab = open_tab("/")
  expect tab.count(css(".flag")) == 0
  enter_reading(tab, "17.9")
  expect tab.has_text(
    css(".flag"),
    "17.9 °C is below your table. The timer is using your time for 18.0 °C",
  )
  expect countdown(tab) == "9:00"
  pour_developer(tab)
  enter_reading(tab, "30")
  expect tab.has_text(
    css(".flag"),
    "30.0 °C is above your table. The timer is using your time for 24.0 °C",
  )
  expect countdown(tab) == "5:00"
  wait(10s)
  enter_reading(tab, "20")
  expect tab.texts(css(".flag")) == ["An earlier reading was outside your table."]
}

test "an entry that's unfinished or mistyped says that it hasn't been used" {
  tab = open_tab("/")
  tab.type("Developer temperature", "2")
  expect tab.is_visible("Press Enter to use this reading.") and countdown(tab) == "7:30"
  enter_reading(tab, "2o")
  expect tab.is_visible("Enter a temperature in °C, such as 20.0.") and countdown(tab) == "7:30"
  tab.click("+0.5")
  expect tab.value("Developer temperature") == "20.5"
}

test "the thermometer goes once there's no development left to change" {
  tab = open_tab("/")
  pour_developer(tab)
  wait(449s)
  expect tab.is_visible("+0.5")
  wait(2s)
  expect not tab.is_visible("+0.5")
}

test "a reading that's typed just before the key is tapped is used" {
  tab = open_tab("/")
  answer(tab, "Begin")
  tab.type("Developer temperature", "22")
  tab.click("Pouring now")
  expect countdown(tab) == "6:10" and tab.is_visible("Wait for the call")
}

test "a typed reading waits until it's entered, and a mistyped one stays in the log" {
  tab = open_tab("/")
  pour_developer(tab)
  wait(60s)
  tab.type("Developer temperature", "12")
  wait(30s)
  expect countdown(tab) == "6:00" and tab.is_visible("Press Enter to use this reading.")
  tab.press("enter")
  expect countdown(tab) == "7:12"
  wait(1s)
  enter_reading(tab, "21")
  expect tab.texts(css(".flag")) == ["An earlier reading was outside your table."]
  expect logged(tab) == ["12.0–21.0 °C", "", "D-76 stock", "In progress, outside the table"]
}
