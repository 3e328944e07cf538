import test_tabs { css, open_tab, wait }
import ../hands {
  QuietDevice, abandon_and_clear, bath_times, call, go_to, list_baths, pour_developer,
}
import ../state/device { Device }

with test_tabs, Device = QuietDevice {}

test "her own table is listed, drawn and followed" {
  tab = open_tab("/")
  go_to(tab, "Tables & tank")
  tab.click("Add a table")
  tab.click("Add a row")
  for (field, text) in [
    ("Name", "Tri-X"), ("Temperature 1", "24"), ("Time 1", "5"), ("Temperature 2", "99"),
    ("Temperature 4", "19"), ("Time 4", "10:00"), ("Agitate first (s)", "15"),
    ("Then for (s)", "5"), ("Every (s)", "30"), ("Time of bath 2", "0:30"),
    ("Time of bath 3", "4"), ("Time of bath 4", "12"),
  ] {
    tab.type(field, text)
  }

  tab.click("Save")
  expect tab.is_visible("Row 2: Enter minutes and seconds, such as 7:30.")
  tab.click("Remove row 2")
  tab.click("Save")
  expect tab.texts(css(".recipe:last-child li, .recipe:last-child p")) == [
    "19.0 °C 10:00",
    "24.0 °C 5:00",
    "Agitate for 15 s, then 5 s every 30 s",
    "Develop · Stop 0:30 · Fix 4:00 · Wash 12:00",
  ]
  expect tab.attribute(css(".recipe:last-child polyline"), "points") == "44,10 344,60"
  go_to(tab, "Timer")
  expect bath_times(tab) == ["9:00", "0:30", "4:00", "12:00"]
  pour_developer(tab)
  wait(32.5s)
  expect call(tab) == "Agitate: Keep going for 0:03."
  abandon_and_clear(tab)
  tab.type("Film and developer", "Example: HP5 Plus in D-76")
  expect bath_times(tab)[0] == "8:15"
}

test "a canceled edit changes nothing, and an unlikely one is questioned" {
  tab = open_tab("/")
  go_to(tab, "Tables & tank")
  for (button, flags) in [("Cancel", 0), ("Save", 1)] {
    tab.click("Edit")
    expect tab.value("Time 4") == "5:00"
    tab.type("Time 4", "50")
    tab.click(button)
    expect tab.count(css(".flag")) == flags
  }
}

test "a run outlasts its table, and the next can't begin without one" {
  tab = open_tab("/")
  pour_developer(tab)
  go_to(tab, "Tables & tank")
  tab.click("Delete")
  tab.click("Delete it")
  go_to(tab, "Timer")
  tab.click("+0.5")
  expect bath_times(tab)[0] == "7:10"
  abandon_and_clear(tab)
  tab.press("space")
  expect tab.is_visible("The timer needs a table of times. Add one under Tables & tank.")
}

test "a list that breaks a rule isn't saved, and the form says why" {
  eleven = ["Develop"] + List.filled(10, "Wash 1:00")
  refusals: List<(List<Str>, Str)> = [
    ([], "The baths have to include Develop."),
    (["Stop 1:00", "Fix 5:00"], "The baths have to include Develop."),
    (["Develop", "Develop"], "Develop is listed more than once. Only Wash may repeat."),
    (["Develop", "Fix 5:00", "Fix 5:00"], "Fix is listed more than once. Only Wash may repeat."),
    (["Stop 1:00", "Develop"], "Stop can't come before Develop. Only Presoak can."),
    (["Develop", "Presoak 1:00"], "Presoak can only come first."),
    (eleven, "A table can list ten baths at most."),
    (["Develop", "Bleach"], "Bleach: Enter minutes and seconds, such as 7:30."),
  ]

  (baths, complaint) = refusals[each(0..refusals.size)]
  tab = open_tab("/")
  list_baths(tab, baths)
  tab.click("Save")
  expect tab.texts(css("form .flag")) == [complaint]
  expect tab.stored(:unsent, "darkroom") is none
}

test "a list with no Fix is saved, and questioned" {
  tab = open_tab("/")
  list_baths(tab, ["Develop", "Wash 5:00"])
  tab.click("Save")
  expect tab.texts(css(".recipe .flag")) == ["There's no Fix. Is that a slip?"]
  expect tab.is_visible("Develop · Wash 5:00")
}

test "a new table starts with the usual four baths, which can be reordered, removed and added to" {
  tab = open_tab("/")
  go_to(tab, "Tables & tank")
  tab.click("Add a table")
  for (field, text) in [("Name", "Tri-X"), ("Temperature 1", "20"), ("Time 1", "8")] {
    tab.type(field, text)
  }

  expect [1, 2, 3, 4].map(number => tab.value("Bath {number}"))
    == ["develop", "stop", "fix", "wash"]
  tab.focus("Move Wash")
  for key in ["space", "up", "space"] { tab.press(key) }
  tab.click("Remove bath 2")
  tab.click("Add a bath")
  tab.type("Time of bath 4", "7")
  tab.click("Save")
  expect tab.is_visible("Develop · Wash 10:00 · Fix 5:00 · Wash 7:00")
}

test "on a phone, the reason is in sight however far up the form she is" {
  tab = open_tab("/")
  tab.resize(740, 360)
  go_to(tab, "Tables & tank")
  tab.click("Edit")
  tab.click("Remove bath 1")
  tab.press_in("Name", "enter")
  reason = tab.bounding_box(css("form .flag"))
  expect reason.y >= 0.0 and reason.y + reason.height <= 360.0
}

test "a card keeps each bath's title and time on one line" {
  set_time_limit(120s)
  baths: List<Str> = [
    "Presoak 1:00", "Develop", "Stop 0:30", "Bleach 0:40", "Wash 0:30", "Fix 0:40", "Wash 0:30",
    "Wash aid 0:30", "Wash 0:30", "Final rinse 0:30",
  ]

  tab = open_tab("/")
  list_baths(tab, baths)
  tab.click("Save")
  expect tab.texts(css(".recipe .step")).join(", ") == baths.join(", ")
  for width in [1280, 390, 360, 320] {
    tab.resize(width, 800)
    boxes = tab.bounding_boxes(css(".recipe .step"))

    // Develop is one word, so it's one line high.
    expect boxes.all(box => box.height < boxes[1].height * 1.5)
    expect not tab.overflows_horizontally(css(".recipe"))
  }
}

test "a bare number is minutes, and agitations that touch are joined" {
  tab = open_tab("/")
  go_to(tab, "Tables & tank")
  tab.click("Edit")
  tab.type("Time of bath 2", "30")
  tab.type("Agitate first (s)", "60")
  tab.click("Save")
  go_to(tab, "Timer")
  expect bath_times(tab)[1] == "30:00"
  pour_developer(tab)
  expect call(tab) == "Agitate: Keep going for 1:10."
  wait(70s)
  expect call(tab) == "Let it rest: Agitate in 0:50."
}
