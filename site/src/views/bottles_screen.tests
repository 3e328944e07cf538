import test_tabs { BrowserTab, css, in_row, open_tab, wait }
import ../hands {
  QuietDevice, abandon_and_clear, add_liter, answer, bath_times, call, edit_bottle, end_bath_early,
  go_to, pour_developer, use_baths,
}
import ../state/device { Device }

with test_tabs, Device = QuietDevice {}

test "a bottle is counted as it's poured, and can't be swapped during its run" {
  tab = open_tab("/")
  pour_developer(tab)
  go_to(tab, "Bottles")
  expect tab.texts(css(".used"))
    == ["1 of 4 rolls used", "0 of 15 rolls used", "0 of 24 rolls used"]
  expect tab.texts(css(".wear")) == ["Next time +10%", "No extra time", "No extra time"]
  expect tab.attribute(css(".develop .liquid"), "height") == "75"
  expect tab.texts(css(".develop text")) == ["3", "left"]
  expect tab.is_disabled(in_row("Rapid fixer", "Mix fresh"))
  expect tab.texts(css(".reminder strong")) == ["7:30 · Agitate"]
  tab.click(css(".reminder"))
  expect bath_times(tab)[0] == "7:30"
}

test "a fresh batch starts from nothing" {
  tab = open_tab("/")
  pour_developer(tab)
  abandon_and_clear(tab)
  go_to(tab, "Bottles")
  tab.click(in_row("D-76 stock", "Mix fresh"))
  tab.click("Replace it")
  expect tab.texts(css(".develop h3, .develop .used"))
    == ["D-76 stock (batch 2)", "0 of 4 rolls used"]
  go_to(tab, "Timer")
  expect bath_times(tab)[0] == "7:30"
}

test "editing a bottle keeps the rolls that are in the log" {
  tab = open_tab("/")
  pour_developer(tab)
  abandon_and_clear(tab)
  go_to(tab, "Bottles")
  edit_bottle(tab, "D-76 stock", used: 3)
  expect tab.texts(css(".develop p, .badge")) == ["4 of 4 rolls used", "Next time +40%", "Spent"]
}

test "a bottle is added to an empty shelf once its form is complete" {
  tab = open_tab("/")
  go_to(tab, "Bottles")
  for name in ["D-76 stock", "Citric stop", "Rapid fixer"] {
    tab.click(in_row(name, "Retire"))
    tab.click("Retire it")
  }

  tab.click("Add a bottle")
  tab.type("Name", "Hypam")
  tab.type("Chemical", "fixer")
  tab.click("Save")
  expect tab.count(css(".bottle")) == 0 and tab.count(css(".empty")) == 1
  tab.type("Rolls it lasts", "20")
  tab.type("% longer per roll", "5")
  tab.type("Rolls that aren't in the log", "4")
  tab.click("Save")
  go_to(tab, "Timer")
  expect bath_times(tab) == ["7:30", "1:00", "6:00", "10:00"]
  expect tab.texts(css(".film-strip small")) == ["One use", "One use", "Hypam +20%", "Water"]
}

test "a bottle keeps its count when it's renamed, or when she thinks better of replacing it" {
  tab = open_tab("/")
  go_to(tab, "Bottles")
  edit_bottle(tab, "D-76 stock", used: 3)
  edit_bottle(tab, "D-76 stock", name: "ID-11")
  tab.click(in_row("ID-11", "Mix fresh"))
  tab.click("Cancel")
  expect tab.texts(css(".develop h3, .develop p"))
    == ["ID-11", "3 of 4 rolls used", "Next time +30%"]
}

test "mixing a fresh batch doesn't put a one-use roll on that bottle" {
  tab = open_tab("/")
  tab.type("Develop in", "One use")
  go_to(tab, "Bottles")
  tab.click(in_row("D-76 stock", "Mix fresh"))
  tab.click("Replace it")
  go_to(tab, "Timer")
  pour_developer(tab)
  go_to(tab, "Bottles")
  expect tab.texts(css(".develop .used")) == ["0 of 4 rolls used"]
}

// What the open question says about the bath, after the words that it always has.
fn news(tab: BrowserTab) -> Text {
  usual = "This bottle leaves the shelf for good. Its rolls stay in the log."
  added = tab.texts(css("dialog p")).join("").strip_prefix(usual) else panic("it isn't asking")
  added.trim()
}

// Pours the developer. Gives the call for it, and then each developer's count.
fn develop_a_roll(tab: BrowserTab) -> List<Text> {
  go_to(tab, "Timer")
  answer(tab, "Begin")
  first_call = call(tab)
  tab.click("Pouring now")
  go_to(tab, "Bottles")
  [first_call] + tab.texts(css(".develop .used"))
}

test "retiring the example puts the next roll on the one developer that's left" {
  tab = open_tab("/")
  add_liter(tab, "My Xtol", "developer", 10, 5, used: 2)
  tab.click(in_row("D-76 stock", "Retire"))
  expect news(tab) == "Develop will use My Xtol."
  tab.click("Retire it")
  go_to(tab, "Timer")
  expect bath_times(tab)[0] == "8:15"
  expect develop_a_roll(tab)
    == ["Pour in the developer: 600 ml from My Xtol.", "3 of 10 rolls used"]
}

test "the example stays chosen if she thinks better of retiring it" {
  tab = open_tab("/")
  add_liter(tab, "My Xtol", "developer", 10, 5, used: 2)
  tab.click(in_row("D-76 stock", "Retire"))
  tab.click("Cancel")
  go_to(tab, "Timer")
  expect bath_times(tab)[0] == "7:30" and tab.texts(css(".film-strip small"))[0] == "D-76 stock"
}

test "with several developers left, or none, she's told that the bath goes to one use" {
  tab = open_tab("/")
  count = each(0, 2)
  for name in ["My Xtol", "Rodinal"][..count] { add_liter(tab, name, "developer", 10, 5, used: 2) }
  go_to(tab, "Bottles")
  tab.click(in_row("D-76 stock", "Retire"))
  expect news(tab) == "Develop will be mixed for one use until you choose a bottle."
  tab.click("Retire it")
  expect develop_a_roll(tab)
    == ["Pour in the developer: 600 ml, mixed for one use."]
      + List.filled(count, Text("2 of 10 rolls used"))
}

test "retiring a bottle that isn't chosen changes no choice, and says nothing of one" {
  (choice, retired) = each(("One use", "D-76 stock"), ("D-76 stock", "My Xtol"))
  tab = open_tab("/")
  add_liter(tab, "My Xtol", "developer", 10, 5, used: 2)
  go_to(tab, "Timer")
  tab.type("Develop in", choice)
  go_to(tab, "Bottles")
  tab.click(in_row(retired, "Retire"))
  expect news(tab) == ""
  tab.click("Retire it")
  expect tab.count(css(".bottle.develop")) == 1
  go_to(tab, "Timer")
  expect tab.texts(css(".film-strip small"))[0] == choice
}

test "the question names the bottle's own bath, and its successor's batch" {
  tab = open_tab("/")
  add_liter(tab, "Hypam", "fixer", 10, 5, used: 2)
  for name in ["Hypam", "Rapid fixer"] {
    tab.click(in_row(name, "Mix fresh"))
    expect news(tab) == ""
    tab.click("Replace it")
  }

  tab.click(in_row("Rapid fixer (batch 2)", "Retire"))
  expect news(tab) == "Fix will use Hypam (batch 2)."
  tab.click("Retire it")
  go_to(tab, "Timer")
  expect tab.texts(css(".film-strip small"))
    == ["D-76 stock", "Citric stop", "Hypam (batch 2)", "Water"]
}

test "if another tab makes the question untrue, nothing is retired until she has been told" {
  (tab, other) = (open_tab("/"), open_tab("/", browser: "elsewhere"))
  go_to(tab, "Bottles")
  tab.click(in_row("D-76 stock", "Retire"))
  expect news(tab) == "Develop will be mixed for one use until you choose a bottle."
  add_liter(other, "My Xtol", "developer", 10, 5, used: 2)
  tab.store(:unsent, "darkroom", other.stored(:unsent, "darkroom"), is_heard: each(true, false))
  tab.click("Retire it")
  expect news(tab) == "Develop will use My Xtol." and tab.count(css(".bottle.develop")) == 2
  tab.click("Retire it")
  expect develop_a_roll(tab)
    == ["Pour in the developer: 600 ml from My Xtol.", "3 of 10 rolls used"]
}

test "she isn't asked again about a bottle that another tab has retired, or begun a run with" {
  (tab, other) = (open_tab("/"), open_tab("/"))
  go_to(tab, "Bottles")
  tab.click(in_row("D-76 stock", "Retire"))
  is_in_use = each(true, false)
  if is_in_use {
    answer(other, "Begin")
  } else {
    go_to(other, "Bottles")
    other.click(in_row("D-76 stock", "Retire"))
    other.click("Retire it")
  }

  tab.click("Retire it")
  expect not tab.is_visible("Retire it") and tab.is_visible("D-76 stock") == is_in_use
}

test "a fresh batch keeps the old bottle's details, and so its warning that it's too small" {
  tab = open_tab("/")
  go_to(tab, "Bottles")
  edit_bottle(tab, "D-76 stock", name: "ID-11", volume: 500, lasts: 6, percent: 7, used: 3)
  tab.click(in_row("ID-11", "Mix fresh"))
  tab.click("Replace it")
  expect tab.texts(css(".develop h3, .develop small, .develop .used"))
    == ["ID-11 (batch 2)", "500 ml of developer", "0 of 6 rolls used"]
  go_to(tab, "Timer")
  expect bath_times(tab)[0] == "7:30"
  expect tab.texts(css(".flag")) == ["ID-11 (batch 2) holds 500 ml, and your tank needs 600 ml."]
}

test "a wash aid is worn, warned of, remarked on and retired as a fixer is" {
  tab = open_tab("/")
  add_liter(tab, "Sulfite", "wash aid", 2, 50, used: 1)
  use_baths(tab, ["Develop", "Wash aid 2:00"])
  expect bath_times(tab) == ["7:30", "3:00"] and tab.count(css(".flag")) == 0
  pour_developer(tab)
  end_bath_early(tab)
  wait(1s)
  expect call(tab) == "Pour in the wash aid: 600 ml from Sulfite."
  answer(tab, "Pouring now")
  end_bath_early(tab)
  wait(1s)
  answer(tab, "Next roll")
  expect bath_times(tab) == ["8:15", "4:00"]
  expect tab.texts(css(".flag")) == ["This would be roll 3 for Sulfite, which lasts for 2."]
  go_to(tab, "Log")
  expect tab.is_visible("Finished, develop cut short, wash aid cut short")
  go_to(tab, "Bottles")
  tab.click(in_row("Sulfite", "Retire"))
  expect tab.has_text(
    css("dialog"),
    "Wash aid will be mixed for one use until you choose a bottle.",
  )
  tab.click("Retire it")
  go_to(tab, "Timer")
  expect tab.texts(css(".film-strip small"))[1] == "One use" and bath_times(tab)[1] == "2:00"
}
