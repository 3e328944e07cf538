import test_tabs { css, open_tab, role, wait }
import ../hands {
  QuietDevice, abandon_and_clear, answer, bath_times, call, countdown, go_to, pour_developer,
}
import ./device { Device }

with test_tabs, Device = QuietDevice {}

test "a rehearsal runs fast, and saves nothing" {
  tab = open_tab("/")
  tab.click("Rehearse at 10× speed")
  expect tab.is_disabled(role(:tab, "Bottles"))
  for time in [45s, 6s, 30s, 61s] {
    tab.click("Pouring now")
    wait(time)
    answer(tab, "Tank is empty")
  }

  expect call(tab) == "Hang it up to dry: Nothing was logged, and no bottle was worn."
  expect bath_times(tab) == ["7:30", "1:00", "5:00", "10:10"]
  answer(tab, "Next roll")
  expect tab.stored(:unsent, "darkroom") is none
  answer(tab, "Begin")
  expect tab.stored(:unsent, "darkroom") is not none
}

test "after a rehearsal is broken off, the clock and the bottles are real again" {
  tab = open_tab("/")
  tab.click("Rehearse at 10× speed")
  answer(tab, "Pouring now")
  tab.click("+0.5")
  tab.click("End rehearsal")
  pour_developer(tab)
  wait(10.5s)
  expect countdown(tab) == "7:20"
}

test "a rehearsal starts from her own darkroom" {
  tab = open_tab("/")
  tab.click("+0.5")
  tab.click("Rehearse at 10× speed")
  expect countdown(tab) == "7:10"
}

test "a tab that has missed a roll doesn't save over it" {
  (tab, elsewhere) = (open_tab("/"), open_tab("/", browser: "elsewhere"))
  pour_developer(elsewhere)
  abandon_and_clear(elsewhere)
  tab.store(:unsent, "darkroom", elsewhere.stored(:unsent, "darkroom"), is_heard: false)
  tab.type("Rolls in tank", "2")
  tab.reload()
  expect bath_times(tab)[0] == "8:15" and tab.value("Rolls in tank") == "2"
}

test "a reading from a tab that has missed the pour still reaches the run" {
  tab = open_tab("/")
  answer(tab, "Begin")
  elsewhere = open_tab("/", browser: "elsewhere")
  pour_developer(elsewhere)
  tab.store(:unsent, "darkroom", elsewhere.stored(:unsent, "darkroom"), is_heard: false)
  tab.click("+0.5")
  expect bath_times(tab)[0] == "7:10"
}

test "a tab that has missed a change of bottles is shown the new call, and pours nothing" {
  tab = open_tab("/")
  tab.type("Develop in", "One use")
  answer(tab, "Begin")
  elsewhere = open_tab("/", browser: "elsewhere")
  elsewhere.store(:unsent, "darkroom", tab.stored(:unsent, "darkroom"))
  elsewhere.click("Go back")
  wait(1s)
  elsewhere.type("Develop in", "D-76 stock")
  answer(elsewhere, "Begin")
  tab.store(:unsent, "darkroom", elsewhere.stored(:unsent, "darkroom"), is_heard: false)
  expect call(tab) == "Pour in the developer: 600 ml, mixed for one use."
  answer(tab, "Pouring now")
  expect call(tab) == "Pour in the developer: 600 ml from D-76 stock."
}

test "a full disk doesn't stop the timer" {
  tab = open_tab("/")
  tab.set_storage_full(true)
  pour_developer(tab)
  tab.click("+0.5")
  wait(10.5s)
  expect countdown(tab) == "7:00"
}

test "on a phone, the news of a full disk leaves the key free" {
  tab = open_tab("/")
  tab.resize(390, 740)
  tab.set_storage_full(true)
  answer(tab, "Begin")
  notice = tab.bounding_box(css("[role=alert]", showing: "couldn't be saved"))
  expect not notice.overlaps(tab.bounding_box(css("#big-key")))
}

test "saved data that can't be read is reported until the first save, and kept" {
  tab = open_tab("/")
  tab.store(:unsent, "darkroom", "fogged")
  tab.reload()
  expect tab.has_text(role(:alert), "couldn't be read")
  answer(tab, "Begin")
  expect tab.stored(:unsent, "darkroom.unread") == "fogged"
  expect not tab.has_text(css("main"), "couldn't be read")
}

test "with no network, a reload in mid-roll keeps the clock" {
  tab = open_tab("/")
  pour_developer(tab)
  tab.set_network(:offline)
  wait(10.5s)
  tab.reload()
  expect countdown(tab) == "7:20"
}

// The last page without lists of baths saved this. It has the examples, a finished roll, and a
// second whose fixer was poured at 9:32:54. A test begins at 9:00.
const four_baths: Str = embed "four_baths.json"

test "what was saved before tables had lists opens with its four baths, even in mid-bath" {
  tab = open_tab("/")
  wait(32m + 54s + 120.5s)
  tab.store(:unsent, "darkroom", four_baths)
  tab.reload()
  expect tab.texts(css(".film-strip span")) == ["Develop", "Stop", "Fix", "Wash"]
  expect bath_times(tab) == ["8:15", "1:00", "5:12", "10:00"] and countdown(tab) == "3:12"
  go_to(tab, "Bottles")
  expect tab.texts(css(".used"))
    == ["2 of 4 rolls used", "2 of 15 rolls used", "2 of 24 rolls used"]
  go_to(tab, "Log")
  expect tab.texts(css("tbody tr")) == [
    "2 Example: HP5 Plus in D-76 Mar 1, 2027 1 20.0 °C 8:15 "
      + "D-76 stock, Citric stop, Rapid fixer In progress",
    "1 Example: HP5 Plus in D-76 Mar 1, 2027 1 20.0 °C 7:30 "
      + "D-76 stock, Citric stop, Rapid fixer Finished",
  ]

  // It carries on, and what it then saves is read back.
  go_to(tab, "Timer")
  wait(192s)
  answer(tab, "Tank is empty")
  tab.reload()
  expect call(tab).starts_with("Start the wash")
  abandon_and_clear(tab)
  expect bath_times(tab) == ["9:00", "1:00", "5:24", "10:00"]
}

test "a run that an earlier page saved without an edit to its bottles catches up as it's opened" {
  tab = open_tab("/")
  pour_developer(tab)
  wait(120s)

  // That page wrote an edit to the shelf alone.
  saved = tab.stored(:unsent, "darkroom") else panic("the pour was saved")
  edited = saved
    .replace(`"name":"D-76 stock"`, `"name":"Old"`)
    .replace(`"earlier_rolls":0`, `"earlier_rolls":5`)
  tab.store(:unsent, "darkroom", edited)
  tab.reload()
  expect countdown(tab) == "5:30" and bath_times(tab) == ["7:30", "1:00", "6:00", "10:00"]
  expect tab.texts(css(".film-strip small")) == ["Old", "Citric stop", "Rapid fixer +20%", "Water"]
}
