import test_tabs { css, open_tab, wait }
import ../hands { QuietDevice, bath_times, call, countdown, enter_reading, go_to, pour_developer }
import ../state/device { Device }

with test_tabs, Device = QuietDevice {}

test "the graph draws each reading where it was taken" {
  tab = open_tab("/")
  pour_developer(tab)
  wait(179.5s)
  enter_reading(tab, "24")
  wait(61s)

  // Six minutes span x = 44 to 344, and 18 °C to 24 °C span y = 110 to 10.
  expect tab.attribute(css(".drift polyline"), "points") == "44,77 194,77 194,10 244,10"
  expect tab.texts(css(".drift text")) == ["24.0°", "18.0°", "0:00", "6:00"]
  expect tab.is_visible("Drift takes 1:30 off the planned 7:30.")
}

test "a reading below the table is drawn below the band" {
  tab = open_tab("/")
  pour_developer(tab)
  wait(225s)
  enter_reading(tab, "16")
  expect tab.attribute(css(".drift rect"), "height") == "75"
  expect tab.attribute(css(".drift circle"), "cy") == "110"
  expect tab.is_visible("Drift adds 0:45 to the planned 7:30.")
}

test "once the developer is drained, the page says what the film got" {
  tab = open_tab("/")
  enter_reading(tab, "25")
  pour_developer(tab)
  wait(330s)
  tab.click("Tank is empty")
  expect tab.is_visible("By your table, it was 110% developed.")
  expect tab.texts(css(".flag")) == ["An earlier reading was outside your table."]
}

const no_drift = "The shaded band is what your table covers."

test "entering the same temperature again changes no time, and is still kept as a reading" {
  tab = open_tab("/")
  pour_developer(tab)
  for left in ["5:50", "4:10", "2:30"] {
    wait(100s)
    enter_reading(tab, "20")
    expect countdown(tab) == left and bath_times(tab)[0] == "7:30" and tab.is_visible(no_drift)
  }

  wait(140s)
  expect call(tab).starts_with("Pour out the developer")
  go_to(tab, "Log")
  tab.click("Example: HP5 Plus in D-76")
  expect tab.texts(css(".readings li"))
    == ["20.0 °C at 0:00", "20.0 °C at 1:40", "20.0 °C at 3:20", "20.0 °C at 5:00"]
}

test "another temperature that has the same time changes none, and is flagged" {
  tab = open_tab("/")
  enter_reading(tab, "25")
  pour_developer(tab)
  wait(100s)
  enter_reading(tab, "26")
  expect countdown(tab) == "3:20" and bath_times(tab)[0] == "5:00" and tab.is_visible(no_drift)
  expect tab.has_text(css(".flag"), "26.0 °C is above your table.")
}
