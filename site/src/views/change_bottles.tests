import test_tabs { BrowserTab, css, in_row, open_tab, wait }
import ../hands {
  QuietDevice, abandon_and_clear, add_liter, answer, bath_times, call, change_bottle, countdown,
  edit_bottle, end_bath_early, enter_reading, go_to, logged, pour_developer, rolls_used, soak,
  use_baths,
}
import ../state/device { Device }

with test_tabs, Device = QuietDevice {}

// The shelf has D-76 stock, Old D-76, Citric stop, Rapid fixer and Spare fixer, in that order.
fn open_with_spares() -> BrowserTab {
  tab = open_tab("/")
  add_liter(tab, "Spare fixer", "fixer", 24, 4, used: 5)
  add_liter(tab, "Old D-76", "developer", 4, 10, used: 4)
  edit_bottle(tab, "Old D-76", volume: 500)
  go_to(tab, "Timer")
  tab
}

fn warnings(tab: BrowserTab) -> List<Text> { tab.texts(css(".choices .flag")) }

test "fixer that's changed at its call is timed, counted, logged and kept by the new bottle" {
  tab = open_with_spares()
  tab.type("Rolls in tank", "2")
  answer(tab, "Begin")
  _ = soak(tab, [450s, 60s])
  change_bottle(tab, "Fix", "Spare fixer")
  expect call(tab) == "Pour in the fixer: 600 ml from Spare fixer." and bath_times(tab)[2] == "6:00"
  expect tab.texts(css("[aria-current=true] small")) == ["Spare fixer +20%"]
  tab.click("Pouring now")
  wait(349s)
  expect call(tab) == "Let it rest: Pour out in 0:01."
  wait(1s)
  expect call(tab) == "Pour out the fixer: Drain the tank back into Spare fixer."
  answer(tab, "Tank is empty")
  _ = soak(tab, [600s])
  expect rolls_used(tab) == ["2 of 4", "4 of 4", "2 of 15", "0 of 24", "7 of 24"]
  expect logged(tab)[2..] == ["D-76 stock, Citric stop, Spare fixer", "Finished"]
  answer(tab, "Next roll")
  expect tab.texts(css(".film-strip small"))[2] == "Spare fixer +28%"
  expect bath_times(tab)[2] == "6:24"
}

test "a change survives a reload, leaves the clock alone, and counts nothing until it's poured" {
  tab = open_with_spares()
  pour_developer(tab)
  wait(120s)
  tab.click("Change bottles")
  tab.type("Fix in", "Spare fixer")
  tab.reload()
  expect countdown(tab) == "5:30" and bath_times(tab) == ["7:30", "1:00", "6:00", "10:00"]
  wait(330s)
  answer(tab, "Tank is empty")
  answer(tab, "Pouring now")
  abandon_and_clear(tab)
  expect rolls_used(tab) == ["1 of 4", "4 of 4", "1 of 15", "0 of 24", "5 of 24"]
}

test "a spent developer that's too small is warned of, and then times the drift" {
  tab = open_with_spares()
  enter_reading(tab, "22")
  answer(tab, "Begin")
  tab.click("Change bottles")
  expect warnings(tab).is_empty()
  tab.type("Develop in", "Old D-76")
  expect warnings(tab) == [
    "This would be roll 5 for Old D-76, which lasts for 4.",
    "Old D-76 holds 500 ml, and your tank needs 600 ml.",
  ]
  tab.click("Done")
  expect bath_times(tab)[0] == "8:38"
  tab.click("Pouring now")
  wait(259s)
  enter_reading(tab, "20")
  expect countdown(tab) == "5:15" and rolls_used(tab)[..2] == ["0 of 4", "5 of 4"]
}

test "a bath that's changed to one use spares its bottle" {
  tab = open_with_spares()
  pour_developer(tab)
  change_bottle(tab, "Stop", "One use")
  wait(450s)
  answer(tab, "Tank is empty")
  expect soak(tab, [60s, 300s, 600s])[0] == "Pour in the stop bath: 600 ml, mixed for one use."
  expect logged(tab)[2] == "D-76 stock, Rapid fixer" and rolls_used(tab)[2] == "0 of 15"
}

test "a bottle that's added in mid-run is offered, and then only the old one can be retired" {
  tab = open_with_spares()
  pour_developer(tab)
  add_liter(tab, "New fixer", "fixer", 24, 4)
  expect tab.is_disabled(in_row("Rapid fixer", "Retire"))
  go_to(tab, "Timer")
  change_bottle(tab, "Fix", "New fixer")
  expect bath_times(tab)[2] == "5:00" and tab.texts(css(".film-strip small"))[2] == "New fixer"
  go_to(tab, "Bottles")
  expect tab.is_disabled(in_row("New fixer", "Retire"))
  tab.click(in_row("Rapid fixer", "Retire"))
  tab.click("Retire it")
  expect tab.texts(css(".bottle.fix h3")) == ["Spare fixer", "New fixer"]
  go_to(tab, "Timer")
  abandon_and_clear(tab)
  go_to(tab, "Bottles")
  expect not tab.is_disabled(in_row("New fixer", "Retire"))
}

test "the developer can be changed during a presoak, which has no choice of its own" {
  tab = open_with_spares()
  use_baths(tab, ["Presoak 1:00", "Develop", "Stop 1:00", "Fix 5:00", "Wash 10:00"])
  answer(tab, "Begin")
  tab.click("Pouring now")
  wait(20s)
  tab.click("Change bottles")
  expect tab.count(css(".choices select")) == 3
  expect ["Develop in", "Stop in", "Fix in"].map(label => tab.value(label)) == ["0", "1", "2"]
  tab.type("Develop in", "Old D-76")
  tab.click("Done")
  expect countdown(tab) == "0:40" and bath_times(tab)[1] == "10:30"
}

test "there's no button in a rehearsal, or once the run has ended" {
  tab = open_with_spares()
  tab.click("Rehearse at 10× speed")
  expect not tab.is_visible("Change bottles")
  answer(tab, "Pouring now")
  expect not tab.is_visible("Change bottles")
  tab.click("End rehearsal")
  answer(tab, "Begin")
  for time in [450s, 60s, 300s, 600s] {
    expect tab.is_visible("Change bottles")
    _ = soak(tab, [time])
  }

  expect tab.is_visible("Hang it up to dry") and not tab.is_visible("Change bottles")
}

test "a bath that has been poured keeps its bottle, and its roll isn't warned of again" {
  tab = open_with_spares()
  tab.type("Develop in", "Old D-76")
  pour_developer(tab)
  for _ in 0..2 {
    tab.click("Change bottles")
    expect tab.is_disabled("Develop in") and tab.value("Develop in") == "4"
    expect tab.is_visible("A bath that has been poured keeps its bottle.")
    expect not tab.is_disabled("Stop in") and warnings(tab).is_empty()
    tab.click("Done")
    if tab.is_visible("End bath early") { end_bath_early(tab) }
  }
}

test "the choices are the run's own, whatever has become of its table and the shelf" {
  tab = open_tab("/")
  use_baths(tab, ["Develop", "Bleach 1:00"])
  pour_developer(tab)

  // As the only bleach, it's chosen for later runs.
  add_liter(tab, "Kit bleach", "bleach", 8, 5, used: 2)
  use_baths(tab, ["Develop", "Fix 5:00"])
  tab.click("Change bottles")
  expect tab.value("Bleach in") == "" and not tab.is_visible("Fix in")
  tab.type("Bleach in", "Kit bleach")
  tab.click("Done")
  expect bath_times(tab) == ["7:30", "1:06"]
}

test "a bottle's wear is taken at the change, and a later correction moves it" {
  tab = open_with_spares()
  pour_developer(tab)
  for (rolls, bath, bottle, time) in [
    (10, "Fix", "Spare fixer", "7:00"), (20, "Stop", "One use", "9:00"),
  ] {
    edit_bottle(tab, "Spare fixer", used: rolls)
    change_bottle(tab, bath, bottle)
    expect bath_times(tab)[2] == time
  }
}

test "the countdown and the call carry on beside the choices" {
  tab = open_with_spares()
  pour_developer(tab)
  tab.click("Change bottles")
  wait(63s)
  expect tab.texts(css(".choices hgroup > *")) == ["6:27 · Agitate", "Keep going for 0:07."]
}

test "a space on Done pours nothing, and one on a list is the big key" {
  tab = open_with_spares()
  answer(tab, "Begin")
  tab.click("Change bottles")
  tab.press("space")
  expect not tab.is_visible("Done") and call(tab).starts_with("Pour in the developer")
  tab.click("Change bottles")
  tab.type("Develop in", "Old D-76")
  tab.press_in("Develop in", "space")
  expect not tab.is_visible("Done") and call(tab).starts_with("Agitate")
  expect rolls_used(tab)[..2] == ["0 of 4", "5 of 4"]
}

test "two tabs change bottles in one run, and a pour in either puts the choices away" {
  (first, second) = (open_with_spares(), open_tab("/"))
  answer(first, "Begin")
  for tab in [first, second] { tab.click("Change bottles") }
  first.type("Develop in", "Old D-76")
  second.type("Fix in", "Spare fixer")
  second.click("Done")
  expect first.value("Fix in") == "3"
  second.click("Pouring now")
  expect not first.is_visible("Done") and bath_times(first) == ["10:30", "1:00", "6:00", "10:00"]
}

test "a tab that has missed the pour can't move the roll to another bottle" {
  (tab, elsewhere) = (open_with_spares(), open_tab("/", browser: "elsewhere"))
  answer(tab, "Begin")
  elsewhere.store(:unsent, "darkroom", tab.stored(:unsent, "darkroom"))
  elsewhere.click("Pouring now")
  tab.store(:unsent, "darkroom", elsewhere.stored(:unsent, "darkroom"), is_heard: false)
  tab.click("Change bottles")
  tab.type("Develop in", "Old D-76")
  expect countdown(tab) == "7:30" and rolls_used(tab)[..2] == ["1 of 4", "4 of 4"]
}

test "an edit to the bottle that she changed from reaches the run only if she changes back" {
  tab = open_tab("/")
  add_liter(tab, "Spare fixer", "fixer", 24, 4)
  go_to(tab, "Timer")
  pour_developer(tab)
  change_bottle(tab, "Fix", "Spare fixer")
  edit_bottle(tab, "Rapid fixer", name: "Old fixer", used: 10)
  expect bath_times(tab)[2] == "5:00" and tab.texts(css(".film-strip small"))[2] == "Spare fixer"
  change_bottle(tab, "Fix", "Old fixer")
  expect bath_times(tab)[2] == "7:00"
}

test "a volume that's corrected in mid-run is warned of, and changes no time" {
  tab = open_tab("/")
  pour_developer(tab)
  edit_bottle(tab, "Rapid fixer", volume: 500)
  expect bath_times(tab) == ["7:30", "1:00", "5:00", "10:00"]
  tab.click("Change bottles")
  expect warnings(tab) == ["Rapid fixer holds 500 ml, and your tank needs 600 ml."]
}

test "a change of bottle in one tab voids the question about abandoning in the other" {
  (first, second) = (open_tab("/"), open_tab("/"))
  pour_developer(first)
  wait(5s)
  first.click("Abandon")
  change_bottle(second, "Fix", "One use")
  first.click("Abandon it")
  expect first.texts(css(".call > h2")) == ["Agitate"]
  expect first.texts(css(".film-strip small"))[2] == "One use" and logged(first)[3] == "In progress"
}

test "Escape or a tap outside puts the choices away" {
  tab = open_tab("/")
  answer(tab, "Begin")
  tab.click("Change bottles")
  expect tab.is_visible("Done")
  if each(true, false) {
    tab.press("escape")
  } else {
    tab.point_at(css("dialog"), -20.0, -20.0)
    tab.pointer_down()
    tab.pointer_up()
  }

  expect not tab.is_visible("Done")
}
