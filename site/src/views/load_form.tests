import test_tabs { css, open_tab, wait }
import ../hands {
  QuietDevice, abandon_and_clear, answer, bath_times, call, edit_bottle, end_bath_early, go_to,
  pour_developer, use_baths,
}
import ../state/device { Device }

with test_tabs, Device = QuietDevice {}

test "each roll in the tank counts, and she's warned before a bottle is overused" {
  tab = open_tab("/")
  tab.type("Rolls in tank", "2")
  for expected in ["9:00", "10:30"] {
    expect tab.count(css(".flag")) == 0
    pour_developer(tab)
    abandon_and_clear(tab)
    expect bath_times(tab)[0] == expected
  }

  expect tab.texts(css(".flag")) == ["This would be roll 6 for D-76 stock, which lasts for 4."]
}

test "developer that's mixed for one use wears no bottle" {
  tab = open_tab("/")
  tab.type("Develop in", "One use")
  answer(tab, "Begin")
  expect call(tab) == "Pour in the developer: 600 ml, mixed for one use."
  answer(tab, "Pouring now")
  abandon_and_clear(tab)
  tab.type("Develop in", "D-76 stock")
  expect tab.texts(css(".film-strip small"))[0] == "D-76 stock"
}

test "she's warned of a bottle that won't fill the tank" {
  tab = open_tab("/")
  edit_bottle(tab, "Rapid fixer", volume: 599)
  expect tab.texts(css(".flag")) == ["Rapid fixer holds 599 ml, and your tank needs 600 ml."]
}

test "fixer that's mixed for one use spares just the fixer's bottle" {
  tab = open_tab("/")
  tab.type("Fix in", "One use")
  answer(tab, "Begin")
  for _ in 0..3 {
    answer(tab, "Pouring now")
    end_bath_early(tab)
    wait(1s)
  }

  go_to(tab, "Bottles")
  expect tab.texts(css(".used"))
    == ["1 of 4 rolls used", "1 of 15 rolls used", "0 of 24 rolls used"]
}

test "a chemical that isn't listed has no choice and no warning, and its choice is remembered" {
  tab = open_tab("/")
  edit_bottle(tab, "Citric stop", volume: 599)
  use_baths(tab, ["Develop", "Wash 1:00", "Fix 5:00"])
  expect not tab.is_visible("Stop in") and tab.count(css(".flag")) == 0
  tab.type("Fix in", "One use")
  use_baths(tab, ["Develop", "Stop 1:00"])
  expect tab.is_visible("Stop in") and not tab.is_visible("Fix in")
  expect tab.texts(css(".flag")) == ["Citric stop holds 599 ml, and your tank needs 600 ml."]
  use_baths(tab, ["Develop", "Stop 1:00", "Fix 5:00"])
  expect tab.texts(css(".film-strip small")) == ["D-76 stock", "Citric stop", "One use"]
}
