import test_tabs { css, open_tab }
import ../hands { QuietDevice, answer, call, countdown, enter_reading, go_to }
import ../state/device { Device }

with test_tabs, Device = QuietDevice {}

test "a smaller tank takes less to fill, and fewer rolls" {
  tab = open_tab("/")
  tab.type("Rolls in tank", "2")
  go_to(tab, "Tables & tank")
  tab.type("Tank size in ml", "290")
  tab.type("Rolls it holds", "1")
  tab.type("Tank size in ml", "0")
  go_to(tab, "Timer")
  answer(tab, "Begin")
  expect call(tab) == "Pour in the developer: 290 ml from D-76 stock."
  expect tab.is_visible("Example: HP5 Plus in D-76 · 1 roll")
}

test "the same table serves a Fahrenheit thermometer" {
  tab = open_tab("/")
  go_to(tab, "Tables & tank")
  tab.type("Thermometer", "°F")
  expect tab.texts(css(".recipe li small")) == ["64.4 °F", "68.0 °F", "71.6 °F", "75.2 °F"]
  go_to(tab, "Timer")
  enter_reading(tab, "75.2")
  expect countdown(tab) == "5:00" and tab.count(css(".flag")) == 0
  tab.click("+0.1")
  expect tab.has_text(css(".flag"), "75.3 °F is above your table.")
}
