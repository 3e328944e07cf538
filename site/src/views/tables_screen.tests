import test_tabs { css, open_tab, wait }
import ../hands { QuietDevice, abandon, bath_times, call, go_to, pour_developer }
import ../state/device { Device }

with test_tabs, Device = QuietDevice {}

test "her own table is listed, drawn and followed" {
  tab = open_tab("/")
  go_to(tab, "Tables & tank")
  tab.click("Add a table")
  tab.click("Add a row")
  for (field, text) in [
    ("Name", "Tri-X"), ("Temperature 1", "24"), ("Time 1", "5"), ("Temperature 2", "99"),
    ("Temperature 4", "19"), ("Time 4", "10:00"), ("Agitate first (s)", "15"),
    ("Then for (s)", "5"), ("Every (s)", "30"), ("Stop (m:ss)", "0:30"), ("Fix (m:ss)", "4"),
    ("Wash (m:ss)", "12"),
  ] {
    tab.type(field, text)
  }

  tab.click("Save")
  expect tab.is_visible("Row 2: Enter minutes and seconds, such as 7:30.")
  tab.click("Remove row 2")
  tab.click("Save")
  expect tab.texts(css(".recipe:last-child li, .recipe:last-child p")) == [
    "19.0 °C 10:00",
    "24.0 °C 5:00",
    "Agitate for 15 s, then 5 s every 30 s",
    "Develop · Stop 0:30 · Fix 4:00 · Wash 12:00",
  ]
  expect tab.attribute(css(".recipe:last-child polyline"), "points") == "44,10 344,60"
  go_to(tab, "Timer")
  expect bath_times(tab) == ["9:00", "0:30", "4:00", "12:00"]
  pour_developer(tab)
  wait(32.5s)
  expect call(tab) == "Agitate: Keep going for 0:03."
  abandon(tab)
  tab.type("Film and developer", "Example: HP5 Plus in D-76")
  expect bath_times(tab)[0] == "8:15"
}

test "a canceled edit changes nothing, and an unlikely one is questioned" {
  tab = open_tab("/")
  go_to(tab, "Tables & tank")
  for (button, flags) in [("Cancel", 0), ("Save", 1)] {
    tab.click("Edit")
    expect tab.value("Time 4") == "5:00"
    tab.type("Time 4", "50")
    tab.click(button)
    expect tab.count(css(".flag")) == flags
  }
}

test "a run outlasts its table, and the next can't begin without one" {
  tab = open_tab("/")
  pour_developer(tab)
  go_to(tab, "Tables & tank")
  tab.click("Delete")
  tab.click("Delete it")
  go_to(tab, "Timer")
  tab.click("+0.5")
  expect bath_times(tab)[0] == "7:10"
  abandon(tab)
  tab.press("space")
  expect tab.is_visible("The timer needs a table of times. Add one under Tables & tank.")
}
