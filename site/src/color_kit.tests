// A table with seven baths, from its presoak to the drying line.
import test_tabs { BrowserTab, css, in_row, open_tab, wait }
import ./hands {
  QuietDevice, abandon_and_clear, add_liter, answer, bath_times, call, countdown, end_bath_early,
  enter_reading, go_to, logged, rolls_used, soak, use_baths,
}
import ./state/device { Device }

with test_tabs, Device = QuietDevice {}

const kit: List<Str> = [
  "Presoak 1:00", "Develop", "Bleach 6:00", "Wash 3:00", "Fix 5:00", "Wash 5:00",
  "Final rinse 0:30",
]

// The shelf has D-76 stock, Citric stop, Kit bleach, Rapid fixer and Flo, in that order.
fn open_kit() -> BrowserTab {
  tab = open_tab("/")
  add_liter(tab, "Kit bleach", "bleach", 8, 5, used: 2)
  add_liter(tab, "Flo", "final rinse", 20, 0)
  use_baths(tab, kit)
  tab
}

test "one key goes through seven baths, and two rolls count against each bottle that's poured" {
  set_time_limit(120s)
  tab = open_kit()
  tab.type("Rolls in tank", "2")
  expect bath_times(tab) == ["1:00", "7:30", "6:36", "3:00", "5:00", "5:00", "0:30"]
  expect tab.texts(css(".film-strip small"))
    == ["Water", "D-76 stock", "Kit bleach +10%", "Water", "Rapid fixer", "Water", "Flo"]
  answer(tab, "Begin")
  expect soak(tab, [60s, 450s, 396s, 180s, 300s, 300s, 30s]) == [
    "Pour in the presoak: 600 ml of water.",
    "Pour in the developer: 600 ml from D-76 stock.",
    "Pour in the bleach: 600 ml from Kit bleach.",
    "Start the wash: Fill the tank with running water.",
    "Pour in the fixer: 600 ml from Rapid fixer.",
    "Start the wash: Fill the tank with running water.",
    "Pour in the final rinse: 600 ml from Flo.",
  ]

  expect call(tab) == "Hang it up to dry: It's in the log."
  expect rolls_used(tab) == ["2 of 4", "0 of 15", "4 of 8", "2 of 24", "2 of 20"]
  expect logged(tab) == ["20.0 °C", "7:30", "D-76 stock, Kit bleach, Rapid fixer, Flo", "Finished"]
  answer(tab, "Next roll")
  expect bath_times(tab) == ["1:00", "9:00", "7:12", "3:00", "5:24", "5:00", "0:30"]
  go_to(tab, "Log")
  tab.click("Example: HP5 Plus in D-76")
  expect bath_times(tab) == ["1:00", "7:30", "6:36", "3:00", "5:00", "5:00", "0:30"]
  expect tab.is_visible("By your table, it was 100% developed.")
}

test "a reading in the presoak replaces the starting temperature, and leaves no trace" {
  set_time_limit(120s)
  tab = open_kit()
  answer(tab, "Begin")
  tab.click("Pouring now")
  wait(20s)
  enter_reading(tab, "26")
  expect tab.has_text(css(".flag"), "26.0 °C is above your table.")
  expect bath_times(tab)[1] == "5:00" and countdown(tab) == "0:40"
  wait(10s)
  enter_reading(tab, "22")
  expect tab.count(css(".flag")) == 0 and bath_times(tab)[1] == "6:10"
  expect tab.attribute(css(".drift circle"), "cx") == "44"
  wait(30s)
  answer(tab, "Tank is empty")
  expect tab.is_visible("The shaded band is what your table covers.")
  tab.click("Pouring now")
  expect tab.texts(css(".face")) == ["6:10 0% done"]
  wait(185s)
  enter_reading(tab, "20")
  expect countdown(tab) == "3:45"
  wait(225s)
  answer(tab, "Tank is empty")
  _ = soak(tab, [396s, 180s, 300s, 300s, 30s])
  expect logged(tab)
    == ["20.0–22.0 °C", "6:50", "D-76 stock, Kit bleach, Rapid fixer, Flo", "Finished"]
}

test "an abandoned run is logged from its presoak, and counts against just what was poured" {
  set_time_limit(120s)
  tab = open_kit()
  answer(tab, "Begin")
  answer(tab, "Pouring now")
  abandon_and_clear(tab)
  expect logged(tab) == ["20.0 °C", "", "", "Abandoned"]
  expect rolls_used(tab) == ["0 of 4", "0 of 15", "2 of 8", "0 of 24", "0 of 20"]
  answer(tab, "Begin")
  _ = soak(tab, [60s, 450s, 396s])
  answer(tab, "Pouring now")
  abandon_and_clear(tab)
  expect rolls_used(tab) == ["1 of 4", "0 of 15", "3 of 8", "0 of 24", "0 of 20"]
}

test "the presoak is agitated, the final rinse rests, and each is poured out early" {
  set_time_limit(120s)
  tab = open_kit()
  answer(tab, "Begin")
  tab.click("Pouring now")
  wait(5.1s)
  expect call(tab) == "Agitate: Keep going for 0:25."
  wait(45s)
  expect call(tab) == "Pour out the presoak: Drain the tank."
  answer(tab, "Tank is empty")
  _ = soak(tab, [450s, 396s, 180s, 300s, 300s])
  tab.click("Pouring now")
  wait(5.1s)
  expect call(tab) == "Let it rest: Pour out in 0:15."
  wait(15s)
  expect call(tab) == "Pour out the final rinse: Drain the tank back into Flo."
}

test "each table offers its own chemicals, and a bottle that a run doesn't need can be retired" {
  tab = open_kit()
  expect tab.is_visible("Bleach in") and not tab.is_visible("Stop in")
  go_to(tab, "Tables & tank")
  tab.click("Add a table")
  for (field, text) in [("Name", "Tri-X"), ("Temperature 1", "20"), ("Time 1", "8")] {
    tab.type(field, text)
  }

  tab.click("Save")
  go_to(tab, "Timer")
  expect tab.value("Stop in") == "1" and not tab.is_visible("Bleach in")
  expect tab.texts(css(".film-strip small"))[1] == "Citric stop"
  tab.type("Film and developer", "Example: HP5 Plus in D-76")
  answer(tab, "Begin")
  answer(tab, "Pouring now")
  go_to(tab, "Bottles")
  expect tab.is_disabled(in_row("Flo", "Retire"))
  tab.click(in_row("Citric stop", "Retire"))
  tab.click("Retire it")
  expect tab.texts(css(".bottle h3")) == ["D-76 stock", "Kit bleach", "Rapid fixer", "Flo"]
}

test "a run keeps the list that it began with, and the next has the new one" {
  set_time_limit(120s)
  tab = open_kit()
  answer(tab, "Begin")
  tab.click("Pouring now")
  go_to(tab, "Tables & tank")
  tab.click("Edit")
  tab.click("Remove bath 3")
  tab.click("Save")
  tab.reload()
  wait(60s)
  answer(tab, "Tank is empty")
  _ = soak(tab, [450s])
  expect call(tab) == "Pour in the bleach: 600 ml from Kit bleach."
  tab.click("Pouring now")
  wait(60s)
  end_bath_early(tab)
  wait(1s)
  _ = soak(tab, [180s, 300s, 300s, 30s])
  expect logged(tab)[3] == "Finished, bleach cut short" and rolls_used(tab)[2] == "3 of 8"
  answer(tab, "Next roll")
  expect tab.texts(css(".film-strip span"))
    == ["Presoak", "Develop", "Wash", "Fix", "Wash", "Final rinse"]
}

test "a rehearsal goes through the same list" {
  set_time_limit(120s)
  tab = open_kit()
  tab.click("Rehearse at 10× speed")
  expect soak(tab, [6s, 45s, 40s, 18s, 30s, 30s, 3s]).map(words => Text(words.cut(':').0)) == [
    "Pour in the presoak", "Pour in the developer", "Pour in the bleach", "Start the wash",
    "Pour in the fixer", "Start the wash", "Pour in the final rinse",
  ]

  expect call(tab) == "Hang it up to dry: Nothing was logged, and no bottle was worn."
}
