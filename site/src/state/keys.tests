import test_tabs { BrowserTab, css, open_tab, role, wait }
import ../hands {
  QuietDevice, abandon, abandon_and_clear, add_liter, answer, bath_times, call, countdown, go_to,
  pour_developer, rolls_used, use_baths,
}
import ./device { Device }

with test_tabs, Device = QuietDevice {}

test "the space bar is the big key, even after another button has been clicked" {
  tab = open_tab("/")
  tab.press("space")
  wait(1s)
  tab.click("+0.5")
  tab.press("space")
  expect call(tab).starts_with("Agitate") and countdown(tab) == "7:10"
}

test "holding the space bar presses it once" {
  tab = open_tab("/")
  tab.key_down("space")
  wait(2s)
  tab.key_repeat("space")
  expect call(tab).starts_with("Pour in the developer")
}

test "the arrows follow the thermometer" {
  tab = open_tab("/")
  for key in ["up", "up", "up", "down"] { tab.press(key) }
  expect tab.value("Developer temperature") == "20.2"
}

test "in the thermometer's field, the space bar takes the reading and then presses the key" {
  tab = open_tab("/")
  tab.type("Developer temperature", "2o")
  tab.press("space")
  expect tab.is_visible("Begin")
  tab.type("Developer temperature", "22")
  tab.press("space")
  expect call(tab).starts_with("Pour in the developer") and countdown(tab) == "6:10"
}

test "a mistyped reading doesn't jam the key once the film is wet" {
  tab = open_tab("/")
  pour_developer(tab)
  tab.type("Developer temperature", "2o")
  wait(445s)
  tab.press("space")
  expect call(tab).starts_with("Pour in the stop bath")
}

test "the space bar begins straight after she has chosen from a list" {
  tab = open_tab("/")
  tab.type("Rolls in tank", "2")
  tab.press_in("Rolls in tank", "space")
  expect call(tab).starts_with("Pour in the developer")
}

test "a space on a closed bottle list is the big key, even in the middle of typing a name" {
  tab = open_tab("/")
  answer(tab, "Begin")
  tab.click("Change bottles")
  for key in ["d", "space"] { tab.press_in("Develop in", key) }
  expect call(tab).starts_with("Agitate") and rolls_used(tab)[0] == "1 of 4"
}

test "straight after she has chosen her rolls, the arrows change the temperature and not them" {
  tab = open_tab("/")
  tab.type("Rolls in tank", "2")
  for _ in 0..5 { tab.press("up") }
  expect tab.is_focused("Rolls in tank") and tab.value("Rolls in tank") == "2"
  expect tab.value("Developer temperature") == "20.5" and bath_times(tab)[0] == "7:10"
  tab.press("space")
  wait(2s)
  tab.press("space")
  expect rolls_used(tab)[0] == "2 of 4"
}

test "the arrows leave a closed list of bottles alone" {
  tab = open_tab("/")
  for _ in 0..2 { tab.press_in("Develop in", "down") }
  expect tab.value("Developer temperature") == "19.8" and bath_times(tab)[0] == "7:39"
  expect tab.value("Develop in") == "0"
}

test "on a closed list of tables, the arrows step by a tenth of a degree Fahrenheit" {
  tab = open_tab("/")
  go_to(tab, "Tables & tank")
  tab.type("Thermometer", "°F")
  go_to(tab, "Timer")
  for _ in 0..9 { tab.press_in("Film and developer", "up") }
  expect tab.value("Developer temperature") == "68.9" and bath_times(tab)[0] == "7:10"
}

fn choices(tab: BrowserTab) -> List<Text> { tab.texts(css("option:checked")) }

test "wherever the focus is as she loads the tank, an arrow changes the temperature and no choice" {
  set_time_limit(120s)
  tab = open_tab("/")
  add_liter(tab, "Kit bleach", "bleach", 8, 5)
  use_baths(tab, ["Develop", "Bleach 1:00", "Fix 5:00"])
  tab.type("Fix in", "One use")
  before = choices(tab)
  expect before == ["Example: HP5 Plus in D-76", "1", "D-76 stock", "Kit bleach", "One use"]

  // Tab goes through every control, including any that's added later.
  tab.focus(role(:tab, "Timer"))
  while not tab.is_focused("Begin") {
    for (key, degrees) in [("up", "20.1"), ("down", "20.0")] {
      tab.press(key)
      expect tab.value("Developer temperature") == degrees and choices(tab) == before
    }

    tab.press("tab")
  }
}

test "a list that's open takes the arrows, and gives them back once she has chosen" {
  tab = open_tab("/")
  if each(true, false) {
    tab.click("Rolls in tank")
  } else {
    tab.press_in("Rolls in tank", "alt+down")
  }

  for key in ["down", "enter"] { tab.press(key) }
  expect tab.value("Rolls in tank") == "2" and tab.value("Developer temperature") == "20.0"
  tab.press("up")
  expect tab.value("Rolls in tank") == "2" and tab.value("Developer temperature") == "20.1"
}

test "under Change bottles, and in a form, the arrows choose from a list" {
  tab = open_tab("/")
  answer(tab, "Begin")
  tab.click("Change bottles")
  tab.press_in("Fix in", "down")
  expect tab.value("Fix in") == "" and tab.value("Developer temperature") == "20.0"
  tab.click("Done")
  go_to(tab, "Bottles")
  tab.click("Add a bottle")
  tab.press_in("Chemical", "down")
  expect tab.value("Chemical") == "stop"
}

test "a space in a note is only a space" {
  tab = open_tab("/")
  pour_developer(tab)
  abandon(tab)
  wait(2s)
  tab.press_in("Note", "space")
  expect tab.value("Note") == " "
}

test "a space on another screen pours nothing" {
  tab = open_tab("/")
  answer(tab, "Begin")
  go_to(tab, "Bottles")
  tab.press_in("Mute", "space")
  go_to(tab, "Timer")
  expect call(tab).starts_with("Pour in the developer")
}

test "a space that answers a question pours nothing" {
  tab = open_tab("/")
  pour_developer(tab)
  wait(450s)
  answer(tab, "Tank is empty")
  tab.click("Abandon")
  tab.press("space")
  expect call(tab).starts_with("Pour in the stop bath")
}

test "once the thermometer has gone, an arrow doesn't change the next roll's temperature" {
  tab = open_tab("/")
  pour_developer(tab)
  wait(451s)
  tab.press("up")
  abandon_and_clear(tab)
  expect tab.value("Developer temperature") == "20.0"
}

test "a bounce on the space that ends a bath early doesn't pour the next" {
  tab = open_tab("/")
  pour_developer(tab)
  wait(90s)
  tab.click("End bath early")
  tab.press_in("End it now", "space")
  wait(50ms)
  tab.press("space")
  expect call(tab).starts_with("Pour in the stop bath")
}

test "however a bath was ended, the key rests for a second, and then works" {
  tab = open_tab("/")
  pour_developer(tab)
  (delay, question, button) = each(
    (90s, "End bath early", "End it now"),
    (90s, "Abandon", "Abandon it"),
    (450s, "", "Tank is empty"),
  )

  wait(delay)
  if not question.is_empty() { tab.click(question) }
  tab.press_in(button, each("space", "enter"))
  next_call = call(tab)
  for _ in 0..3 {
    wait(300ms)
    tab.press("space")
    expect call(tab) == next_call
  }

  wait(200ms)
  tab.press("space")
  expect call(tab) != next_call
}
