import test_tabs { css, open_blank_tab, open_tab, wait }
import ../hands {
  QuietDevice, abandon_and_clear, answer, bath_times, end_bath_early, enter_reading, go_to,
  pour_developer,
}
import ../state/device { Device }

with test_tabs, Device = QuietDevice {}

test "a roll is in the log from its first pour" {
  tab = open_tab("/")
  answer(tab, "Begin")
  go_to(tab, "Log")
  expect tab.is_visible("A roll is logged as soon as its first bath is poured.")
  go_to(tab, "Timer")
  answer(tab, "Pouring now")
  go_to(tab, "Log")
  expect tab.is_visible("1 roll so far") and tab.is_visible("In progress")
}

test "the log says what happened to each roll, newest first" {
  tab = open_tab("/")
  pour_developer(tab)
  wait(100s)
  enter_reading(tab, "25")
  wait(20s)
  abandon_and_clear(tab)

  enter_reading(tab, "24")
  tab.type("Rolls in tank", "2")
  answer(tab, "Begin")
  for time in [325s, 60s, 300s] {
    tab.click("Pouring now")
    wait(time)
    answer(tab, "Tank is empty")
  }

  answer(tab, "Pouring now")
  end_bath_early(tab)
  tab.type("Note", "Lisbon trams")
  tab.reload()
  go_to(tab, "Log")
  expect tab.is_visible("3 rolls so far")
  expect tab.texts(css("tbody tr")) == [
    "2 Example: HP5 Plus in D-76 Lisbon trams Mar 1, 2027 2 24.0 °C 5:25 "
      + "D-76 stock, Citric stop, Rapid fixer Finished, wash cut short",
    "1 Example: HP5 Plus in D-76 Mar 1, 2027 1 20.0–25.0 °C 2:00 "
      + "D-76 stock Abandoned, outside the table",
  ]

  tab.click(css("tbody tr:last-child button"))
  expect bath_times(tab) == ["2:00", "–", "–", "–"]
  expect tab.texts(css(".readings li")) == ["20.0 °C at 0:00", "25.0 °C at 1:40, above the table"]
}

test "one second below the table marks that roll for good, and not the next" {
  tab = open_tab("/")
  pour_developer(tab)
  for degrees in ["18", "17.9", "24"] {
    wait(1s)
    enter_reading(tab, degrees)
  }

  tab.reload()
  tab.click("−0.1")
  expect tab.texts(css(".flag")) == ["An earlier reading was outside your table."]
  abandon_and_clear(tab)
  pour_developer(tab)
  expect tab.count(css(".flag")) == 0
  go_to(tab, "Log")
  expect tab.texts(css("tbody td:last-child")) == ["In progress", "Abandoned, outside the table"]
}

test "the log can be downloaded, with its notes" {
  tab = open_tab("/")
  pour_developer(tab)
  abandon_and_clear(tab)
  go_to(tab, "Log")
  tab.click("Example: HP5 Plus in D-76")
  tab.type("Note", "Lid fell off, alas")
  tab.click("Close")
  tab.click("Download as CSV")
  text = tab.downloads()[0].text()
  expect text.starts_with(
    "\u{feff}number,began,film,rolls,temperature,developed,bottles,remarks,note"
  )

  // The apostrophe stops a spreadsheet from reading a time of day.
  expect text.contains(`"1","20.0 °C","'0:00","D-76 stock","Abandoned","Lid fell off, alas"`)
}

test "the CSV starts with UTF-8's mark, once, so that a spreadsheet reads its degree signs" {
  tab = open_tab("/")
  pour_developer(tab)
  go_to(tab, "Log")
  tab.click("Download as CSV")
  file = tab.downloads()[0]
  expect file.body[..3] == [0xEF, 0xBB, 0xBF] and file.body[3..].starts_with("number,began")
  expect file.text().contains(",20.0 °C,")
}

test "a roll under way is logged with the day it began, its range and the bottle in the tank" {
  tab = open_tab("/")
  wait(48h)
  pour_developer(tab)
  for degrees in ["22", "19", "21"] {
    wait(1s)
    enter_reading(tab, degrees)
  }

  go_to(tab, "Log")
  expect tab.texts(css("tbody tr"))
    == ["1 Example: HP5 Plus in D-76 Mar 3, 2027 1 19.0–22.0 °C D-76 stock In progress"]
}

test "a note on an earlier roll stays with that roll" {
  tab = open_tab("/")
  pour_developer(tab)
  abandon_and_clear(tab)
  pour_developer(tab)
  go_to(tab, "Log")
  tab.click(css("tbody tr:last-child button"))
  tab.type("Note", "Thin")
  tab.click("Close")
  expect tab.texts(css("tbody tr")).map(row => row.contains("Thin")) == [false, true]
}

test "a run is dated by Begin, in her own time zone on the page and in UTC in the CSV" {
  tab = open_blank_tab()
  tab.set_time_zone("Pacific/Honolulu")
  tab.visit("/")
  answer(tab, "Begin")
  wait(48h)
  tab.click("Pouring now")
  go_to(tab, "Log")
  tab.click("Download as CSV")
  expect tab.is_visible("Feb 28, 2027") and tab.downloads()[0].text().contains("2027-03-01T09:00")
}
