import test_tabs { css, in_row, open_tab, wait }
import ../hands {
  QuietDevice, abandon, add_liter, answer, bath_times, call, countdown, edit_bottle, enter_reading,
  go_to, logged, pour_developer, rolls_used, use_baths,
}
import ../state/device { Device }

with test_tabs, Device = QuietDevice {}

test "a bottle that's edited before its pour names and times the bath, whoever takes its old name" {
  tab = open_tab("/")
  answer(tab, "Begin")
  edit_bottle(tab, "D-76 stock", name: "Cloudy", used: 4)
  add_liter(tab, "D-76 stock", "developer", 4, 10)
  go_to(tab, "Timer")
  expect call(tab) == "Pour in the developer: 600 ml from Cloudy." and bath_times(tab)[0] == "10:30"
  tab.click("Pouring now")
  expect rolls_used(tab)[..2] == ["5 of 4", "0 of 4"] and logged(tab)[2] == "Cloudy"
}

test "an edit renames a poured bath, retimes only one that's to come, and leaves an ended run" {
  tab = open_tab("/")
  pour_developer(tab)
  wait(120s)
  edit_bottle(tab, "D-76 stock", name: "Old", used: 3)
  edit_bottle(tab, "Rapid fixer", used: 5)
  tab.reload()
  expect countdown(tab) == "5:30" and bath_times(tab) == ["7:30", "1:00", "6:00", "10:00"]
  expect tab.texts(css(".film-strip small")) == ["Old", "Citric stop", "Rapid fixer +20%", "Water"]
  wait(320s)
  expect call(tab) == "Pour out the developer: Drain the tank back into Old."
  abandon(tab)
  expect rolls_used(tab) == ["4 of 4", "0 of 15", "5 of 24"]
  edit_bottle(tab, "Old", name: "Older", used: 3)
  expect logged(tab)[2] == "Old" and tab.texts(css(".film-strip small"))[0] == "Old"
}

test "a developer's new percentage retimes it during the presoak, at her latest reading" {
  tab = open_tab("/")
  use_baths(tab, ["Presoak 1:00", "Develop"])
  answer(tab, "Begin")
  tab.click("Pouring now")
  wait(20s)
  enter_reading(tab, "24")
  edit_bottle(tab, "D-76 stock", used: 2)
  expect bath_times(tab) == ["1:00", "6:00"]
  edit_bottle(tab, "D-76 stock", percent: 25)
  expect countdown(tab) == "0:40" and bath_times(tab) == ["1:00", "7:30"]
}

test "an edit in one tab reaches the other, and doesn't void the question that's open there" {
  (first, second) = (open_tab("/"), open_tab("/"))
  pour_developer(first)
  first.click("End bath early")
  edit_bottle(second, "Citric stop", name: "Vinegar", used: 1)
  first.click("End it now")
  expect call(first) == "Pour in the stop bath: 600 ml from Vinegar."
}

test "a renamed second batch keeps its number, and once poured, the wear that timed it" {
  tab = open_tab("/")
  go_to(tab, "Bottles")
  tab.click(in_row("D-76 stock", "Mix fresh"))
  tab.click("Replace it")
  go_to(tab, "Timer")
  answer(tab, "Begin")
  edit_bottle(tab, "D-76 stock (batch 2)", name: "Xtol", used: 2)
  expect call(tab) == "Pour in the developer: 600 ml from Xtol (batch 2)."
  expect bath_times(tab)[0] == "9:00"
  tab.click("Pouring now")
  wait(60s)
  edit_bottle(tab, "Xtol (batch 2)", used: 0)
  expect countdown(tab) == "8:00" and rolls_used(tab)[0] == "1 of 4"
  expect tab.texts(css(".film-strip small"))[0] == "Xtol (batch 2) +20%"
}

test "an edit lengthens a bath that's still to come to ten times its fresh time, and no further" {
  tab = open_tab("/")
  answer(tab, "Begin")
  edit_bottle(tab, "D-76 stock", used: 89)
  expect bath_times(tab)[0] == "74:15"
  edit_bottle(tab, "D-76 stock", used: 91)
  expect bath_times(tab)[0] == "75:00"
  expect tab.texts(css(".film-strip small"))[0] == "D-76 stock +900%"
}

test "wear has to be a whole percentage, and Escape or a reload discards a half-typed bottle" {
  tab = open_tab("/")
  go_to(tab, "Bottles")
  tab.click(in_row("D-76 stock", "Edit"))
  tab.type("% longer per roll", "2.5")
  tab.click("Save")
  expect tab.is_visible("Save")
  tab.type("% longer per roll", "3")
  if each(true, false) { tab.press("escape") } else { tab.reload() }
  go_to(tab, "Bottles")
  tab.click(in_row("D-76 stock", "Edit"))
  expect tab.value("% longer per roll") == "10"
}

test "two bottles may share a name" {
  tab = open_tab("/")
  edit_bottle(tab, "Citric stop", name: "Rapid fixer")
  expect tab.texts(css(".film-strip small"))[1..3] == ["Rapid fixer", "Rapid fixer"]
}

test "an edit in another tab doesn't reach a rehearsal" {
  (tab, other) = (open_tab("/"), open_tab("/"))
  tab.click("Rehearse at 10× speed")
  edit_bottle(other, "D-76 stock", name: "Cloudy", used: 4)
  expect call(tab) == "Pour in the developer: 600 ml from D-76 stock." and countdown(tab) == "7:30"
}
