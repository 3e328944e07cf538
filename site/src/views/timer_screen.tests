import test_tabs { css, open_tab, wait }
import ../hands {
  QuietDevice, abandon, abandon_and_clear, answer, bath_times, call, end_bath_early, pour_developer,
}
import ../state/device { Device }

with test_tabs, Device = QuietDevice {}

test "one key takes a roll from the developer to the drying line" {
  tab = open_tab("/")
  expect bath_times(tab) == ["7:30", "1:00", "5:00", "10:00"]
  answer(tab, "Begin")
  for (pour, time) in [
    ("Pour in the developer: 600 ml from D-76 stock.", 452s),
    ("Pour in the stop bath: 600 ml from Citric stop.", 55s),
    ("Pour in the fixer: 600 ml from Rapid fixer.", 300s),
    ("Start the wash: Fill the tank with running water.", 610s),
  ] {
    expect call(tab) == pour
    tab.click("Pouring now")
    wait(time)
    answer(tab, "Tank is empty")
  }

  expect call(tab) == "Hang it up to dry: It's in the log."
  expect bath_times(tab) == ["7:32", "0:55", "5:00", "10:10"]
  answer(tab, "Next roll")
  expect bath_times(tab) == ["8:15", "1:00", "5:12", "10:00"]
  expect tab.texts(css(".film-strip small"))
    == ["D-76 stock +10%", "Citric stop", "Rapid fixer +4%", "Water"]
}

test "a bounce pours nothing, and a stray press ends nothing" {
  tab = open_tab("/")
  tab.double_click("Begin")
  wait(500ms)
  tab.click("Pouring now")
  wait(1s)
  expect tab.attribute(css("#big-key"), "aria-disabled") == "false"
  answer(tab, "Pouring now")
  wait(40s)
  expect tab.attribute(css("#big-key"), "aria-disabled") == "true"
  tab.press_in(css("#big-key"), "enter")
  expect call(tab).starts_with("Let it rest")
}

test "the clock runs on while the page is closed" {
  tab = open_tab("/")
  answer(tab, "Begin")
  tab.click("Pouring now")
  tab.close()
  wait(63.5s)
  expect call(open_tab("/")) == "Agitate: Keep going for 0:07."
}

test "an abandoned roll wears the bottles that were poured, and no others" {
  tab = open_tab("/")
  pour_developer(tab)
  wait(20s)
  tab.click("Abandon")
  tab.click("Keep going")
  wait(20s)
  abandon(tab)
  expect bath_times(tab) == ["0:40", "–", "–", "–"]
  tab.reload()
  answer(tab, "Next roll")
  expect bath_times(tab) == ["8:15", "1:00", "5:00", "10:00"]
}

test "going back before the first pour wears nothing" {
  tab = open_tab("/")
  answer(tab, "Begin")
  tab.click("Go back")
  expect tab.is_visible("Begin") and bath_times(tab)[0] == "7:30"
}

test "a bath can be ended early" {
  tab = open_tab("/")
  pour_developer(tab)
  wait(90s)
  end_bath_early(tab)
  expect call(tab).starts_with("Pour in the stop bath") and bath_times(tab)[0] == "1:30"
}

test "two tabs share one run, and a question that's out of date ends nothing" {
  (first, second) = (open_tab("/"), open_tab("/"))
  answer(first, "Begin")
  answer(second, "Pouring now")
  first.click("End bath early")
  end_bath_early(second)
  wait(1s)
  answer(second, "Pouring now")
  first.click("End it now")
  expect call(first).starts_with("Agitate")
  expect first.texts(css("[aria-current=true] span")) == ["Stop"]
}

test "a question left open in one tab can't abandon the next roll" {
  (first, second) = (open_tab("/"), open_tab("/"))
  pour_developer(first)
  first.click("Abandon")
  abandon_and_clear(second)
  pour_developer(second)
  first.click("Abandon it")
  expect call(first).starts_with("Agitate") and bath_times(first)[0] == "8:15"
}
