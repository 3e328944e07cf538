// These tests use the real speaker and wake lock, in Chromium.
import test_tabs { BrowserTab, css, in_row, open_tab, wait }
import ./hands {
  SettableClock, add_liter, answer, call, countdown, edit_bottle, rename_table, end_bath_early,
  enter_reading, go_to, pour_developer, use_baths,
}

with test_tabs

// A window's width and height.
type Shape = (Int, Int)

// README.md promises the most at these two sizes.
const upright: Shape = (390, 800)
const sideways: Shape = (740, 360)
const phones: List<Shape> = [upright, sideways]

const ten_shapes: List<Shape> = [
  (360, 600), (390, 740), (640, 320), (740, 340), (900, 380), (800, 500), (768, 1000), (1024, 560),
  (1366, 620), (1920, 1000),
]

const ten_baths: List<Str> = [
  "Presoak 1:00", "Develop", "Stop 1:00", "Wash 1:00", "Bleach 6:00", "Wash 3:00", "Fix 5:00",
  "Wash aid 2:00", "Wash 10:00", "Final rinse 0:30",
]

const ten_short_baths: List<Str> = [
  "Presoak 0:10", "Develop", "Stop 0:10", "Wash 0:10", "Bleach 0:10", "Wash 0:10", "Fix 0:10",
  "Wash aid 0:10", "Wash 0:10", "Final rinse 0:10",
]

fn resize(tab: BrowserTab, window: Shape) { tab.resize(window.0, window.1) }

// These parts are wholly in the window and clear of the dock. Every flag and the key are in it too.
fn expect_in_sight(tab: BrowserTab, window: Shape, parts: Str) {
  (width, height) = window
  dock = tab.bounding_box(css(".dock"))
  found = tab.bounding_boxes(css(parts))
  expect not found.is_empty() and not found.any(part => part.overlaps(dock))
  for part in found + tab.bounding_boxes(css(".flag, #big-key")) {
    expect part.x >= 0.0 and part.x + part.width <= F64(width)
    expect part.y >= 0.0 and part.y + part.height <= F64(height)
  }
}

// This much is promised of any window.
fn expect_countdown_in_sight_in_every_shape(tab: BrowserTab) {
  for window in ten_shapes {
    resize(tab, window)
    expect_in_sight(tab, window, "[role=timer], .call > h2")
  }
}

// On a phone, a run also shows its bath's frame, the rest of the call and the small buttons. Only
// an upright one always has room for the temperature field.
fn expect_whole_timer_in_sight(tab: BrowserTab, window: Shape) {
  expect_in_sight(tab, window, "[aria-current=true], [role=timer], .call > h2, .call > p")
  expect_in_sight(tab, window, ".call button")
  if window == upright and tab.is_visible("Developer temperature") {
    expect_in_sight(tab, window, "#temperature")
  }

  (frame, strip) =
    (tab.bounding_box(css("[aria-current=true]")), tab.bounding_box(css(".film-strip")))
  expect strip.x <= frame.x and frame.x + frame.width <= strip.x + strip.width
  expect not tab.overflows_horizontally(css("html"))
  expect not tab.overflows_horizontally(css(".call > p"))
}

// Change bottles shows the call, six lists and its first warning with no scrolling.
fn expect_choices_in_sight(tab: BrowserTab, window: Shape) {
  (_, height) = window
  box = tab.bounding_box(css("dialog"))
  parts = tab.bounding_boxes(css("dialog :is(header, select, .flag:first-of-type)"))
  expect parts.size == 8 and box.y >= 0.0 and box.y + box.height <= F64(height)
  expect parts.all(part => part.y >= box.y and part.y + part.height <= box.y + box.height)
  expect not tab.overflows_horizontally(css("dialog"))
}

fn expect_timer_clear_of_notices(tab: BrowserTab) {
  notice = tab.bounding_box(css("#notices"))
  for part in tab.bounding_boxes(css(".flag, #big-key, [role=timer], .call > h2")) {
    expect not notice.overlaps(part)
  }
}

test "on a phone, the dial, the thermometer, a flag and the key are all in sight" {
  tab = open_tab("/")
  tab.resize(390, 740)
  pour_developer(tab)
  wait(5s)
  nudges = tab.bounding_box(css(".nudges"))
  enter_reading(tab, "25")
  dock = tab.bounding_box(css(".dock"))
  expect tab.count(css(".dock .flag")) == 1 and tab.bounding_box(css(".nudges")) == nudges
  expect tab.bounding_box(css(".dial")).y > 0.0
  expect nudges.y + nudges.height <= dock.y and dock.y + dock.height <= 740.0
}

test "on a phone that's lying on its side, the key doesn't hide the countdown" {
  tab = open_tab("/")
  tab.resize(740, 340)
  pour_developer(tab)
  expect not tab.bounding_box(css("[role=timer]")).overlaps(tab.bounding_box(css(".dock")))
}

test "whatever the window's shape, the countdown, the call, a flag and the key need no scrolling" {
  set_time_limit(120s)
  tab = open_tab("/")
  enter_reading(tab, "25")
  pour_developer(tab)
  wait(291s)
  expect_countdown_in_sight_in_every_shape(tab)
}

test "the clock's flag hides nothing, even beside another two"
    with ClockSetting = SettableClock {} {
  set_time_limit(120s)
  first = open_tab("/")
  pour_developer(first)
  enter_reading(first, "25")
  first.close()
  wait(297s)
  tab = open_tab("/")
  ClockSetting.ahead -= 7s
  wait(2s)
  expect tab.count(css(".flag")) == 3 and tab.is_visible("Pour out the developer")
  expect_countdown_in_sight_in_every_shape(tab)
  tab.click(css("h1"))
  expect tab.count(css(".flag")) == 2
  expect_countdown_in_sight_in_every_shape(tab)

  // It's still there when she has scrolled down to the thermometer.
  tab.resize(360, 600)
  tab.scroll_by(css(".dial"), 0.0, 160.0)
  wait(1s)
  flag = tab.bounding_box(css(".clock-flag"))
  expect tab.bounding_box(css(".masthead")).y < -100.0 and flag.y == 0.0
  expect not flag.overlaps(tab.bounding_box(css("[role=timer]")))
}

test "on a phone, each of ten baths has its frame, countdown, call, flag and key in sight" {
  set_time_limit(180s)
  window = each(phones)
  tab = open_tab("/")
  use_baths(tab, ten_baths)
  enter_reading(tab, "25")
  resize(tab, window)
  answer(tab, "Begin")
  for _ in ten_baths {
    expect_whole_timer_in_sight(tab, window)
    answer(tab, "Pouring now")
    expect tab.count(css(".flag")) == 1
    expect_whole_timer_in_sight(tab, window)
    end_bath_early(tab)
    wait(1s)
  }

  expect tab.is_visible("Hang it up to dry")
  expect_in_sight(tab, window, ".call > h2")
  answer(tab, "Next roll")
  expect_in_sight(tab, window, ".film-strip li:first-child")
}

test "late in ten baths, all that stays in sight after a reload or a turn, beside three flags"
    with ClockSetting = SettableClock {} {
  set_time_limit(180s)
  first = open_tab("/")
  use_baths(first, ten_baths)
  enter_reading(first, "25")
  pour_developer(first)
  for _ in 0..7 {
    end_bath_early(first)
    wait(1s)
    first.click("Pouring now")
  }

  first.close()
  wait(118s)
  tab = open_tab("/")
  ClockSetting.ahead -= 7s
  wait(2s)
  expect tab.count(css(".flag")) == 3 and tab.is_visible("Pour out the wash aid")
  for window in [upright, sideways, upright] {
    resize(tab, window)
    expect_whole_timer_in_sight(tab, window)
  }

  expect_countdown_in_sight_in_every_shape(tab)
}

test "on a phone, the thermometer is in sight through the presoak and the developer" {
  set_time_limit(120s)
  window = each(phones)
  tab = open_tab("/")
  use_baths(tab, ten_baths)
  resize(tab, window)
  expect_in_sight(tab, window, ".call > h2, #temperature")
  answer(tab, "Begin")
  for _ in 0..2 {
    answer(tab, "Pouring now")
    expect_in_sight(tab, window, "#temperature, .nudges")
    enter_reading(tab, "25")
    expect_in_sight(tab, window, "#temperature")
    enter_reading(tab, "20")
    end_bath_early(tab)
    wait(1s)
  }
}

test "on a phone, a spent kit's warnings are in sight, and no number of them hides the key" {
  set_time_limit(120s)
  window = each(phones)
  tab = open_tab("/")
  for chemical in ["bleach", "wash aid", "final rinse"] {
    add_liter(tab, "Kit {chemical}", chemical, 2, 5, used: 2)
  }

  use_baths(tab, ten_baths)
  resize(tab, window)
  expect tab.count(css(".flag")) == 3
  expect_in_sight(tab, window, ".call > h2")
  go_to(tab, "Tables & tank")
  tab.type("Tank size in ml", "2000")
  tab.press("enter")
  go_to(tab, "Timer")
  enter_reading(tab, "25")
  (_, height) = window
  key = tab.bounding_box(css("#big-key"))
  expect tab.count(css(".flag")) == 10 and key.y + key.height <= F64(height)
}

test "on a phone, a run begins in sight even if she had scrolled down to its last bottle" {
  set_time_limit(120s)
  tab = open_tab("/")
  use_baths(tab, ten_baths)
  resize(tab, sideways)
  tab.scroll_by(css(".call > h2"), 0.0, 200.0)
  wait(1s)
  expect tab.bounding_box(css(".film-strip")).y < -100.0
  answer(tab, "Begin")
  expect_whole_timer_in_sight(tab, sideways)
}

test "on a phone, the small buttons are in sight, and move neither the dial nor the thermometer" {
  set_time_limit(120s)
  window = each((390, 740), (360, 740), sideways)
  tab = open_tab("/")
  resize(tab, window)
  parts = css(".dial, #temperature")
  answer(tab, "Begin")
  places = tab.bounding_boxes(parts)
  tab.click("Pouring now")
  for (delay, buttons) in [(5s, 3), (440s, 2)] {
    wait(delay)
    expect tab.count(css(".call button")) == buttons and tab.bounding_boxes(parts) == places
    expect_in_sight(tab, window, ".call button, #temperature, .nudges")
  }
}

test "on a phone, six choices have the call and a warning in sight, and then leave all as it was" {
  set_time_limit(120s)
  window = each(phones)
  tab = open_tab("/")
  add_liter(tab, "Old fixer", "fixer", 2, 5, used: 2)
  use_baths(tab, ten_baths)
  resize(tab, window)
  pour_developer(tab)
  tab.click("Change bottles")
  tab.type("Fix in", "Old fixer")
  wait(1s)
  expect tab.count(css("dialog .flag")) == 1
  expect_choices_in_sight(tab, window)
  tab.click("Done")
  expect_whole_timer_in_sight(tab, window)
  expect_in_sight(tab, window, "#temperature")
}

test "on a phone, long names leave the whole call and the small buttons in sight" {
  set_time_limit(120s)
  window = each(phones)
  tab = open_tab("/")
  resize(tab, window)
  edit_bottle(tab, "D-76 stock", name: "Kodak D-76 stock, mixed 3 January", used: 1)
  rename_table(tab, "Ilford HP5 Plus at 1600 in Kodak D-76 stock")
  answer(tab, "Begin")
  expect call(tab) == "Pour in the developer: 600 ml from Kodak D-76 stock, mixed 3 January."
  expect countdown(tab) == "8:15"
    and tab.texts(css(".call button")) == ["Go back", "Change bottles"]
  expect_whole_timer_in_sight(tab, window)
}

// Each has 39 characters. One is the widest letter with no break, and the other is in capitals.
const widest_names: List<Str> = [
  "WWWWWWWWWWWWWWWWWWWWWWWWWWWWWWWWWWWWWWW",
  "KODAK HC-110 DILUTION B, MIXED 3 MARCH ",
]

// Six worn bottles have this name and a digit. Three are spent, and one is a second batch.
fn open_with_long_names(name: Str) -> BrowserTab {
  tab = open_tab("/")
  go_to(tab, "Bottles")
  tab.click(in_row("D-76 stock", "Mix fresh"))
  tab.click("Replace it")
  for index, label in ["D-76 stock (batch 2)", "Citric stop", "Rapid fixer"] {
    edit_bottle(tab, label, name: "{name}{index}", used: 1)
  }

  for index, chemical in ["bleach", "wash aid", "final rinse"] {
    add_liter(tab, "{name}{index + 3}", chemical, 2, 5, used: 2)
  }

  rename_table(tab, name.repeat(3))
  use_baths(tab, ten_short_baths)
  tab
}

test "with the longest names, every call of ten baths is wholly in sight on a phone" {
  set_time_limit(240s)
  window = each(phones)
  name = each(widest_names)
  tab = open_with_long_names(name)
  resize(tab, window)
  flags = tab.bounding_box(css(".flags"))
  warnings = tab.bounding_boxes(css(".flag"))
  expect warnings.size == 3 and warnings.all(flag => flag.y + flag.height <= flags.y + flags.height)
  expect not tab.overflows_horizontally(css(".flags"))
  expect_in_sight(tab, window, ".call > h2")
  answer(tab, "Begin")
  expect_in_sight(tab, window, "#temperature, .nudges")
  enter_reading(tab, "25")
  for bath in ten_short_baths {
    is_from_bottle = bath is not "Presoak 0:10" | "Wash 0:10"
    for (key, time) in [
      ("Pouring now", if bath == "Develop" { 321s } else { 9s }),
      ("Tank is empty", 0s),
    ] {
      expect call(tab).contains(name) == is_from_bottle
      expect_whole_timer_in_sight(tab, window)
      answer(tab, key)
      wait(time)
    }
  }

  expect_in_sight(tab, window, ".call > h2, .call > p")
}

test "with the longest names, the call stays in sight beside each flag, and above the choices"
    with ClockSetting = SettableClock {} {
  set_time_limit(240s)
  name = each(widest_names)
  first = open_with_long_names(name)
  enter_reading(first, "25")
  pour_developer(first)
  wait(10s)
  answer(first, "Tank is empty")
  first.click("Pouring now")
  first.close()
  wait(327s)
  tab = open_tab("/")
  for flags in [2, 3] {
    expect tab.count(css(".flag")) == flags
    expect call(tab) == "Pour out the developer: Drain the tank back into {name}0 (batch 2)."
    for window in phones {
      resize(tab, window)
      expect_whole_timer_in_sight(tab, window)
    }

    if flags == 2 { ClockSetting.ahead -= 7s }
    wait(2s)
  }

  tab.click("Change bottles")
  wait(1s)
  for window in phones {
    resize(tab, window)
    expect_choices_in_sight(tab, window)
  }
}

type Mishap = full_disk | bad_tank_size | unfinished_reading

test "whatever a notice is about, it leaves the key, the countdown and the call in sight" {
  set_time_limit(120s)
  tab = open_tab("/")
  tab.resize(each(390, 1280), 740)
  pour_developer(tab)
  match each(Mishap.all) {
    :full_disk => {
      tab.set_storage_full(true)
      tab.click("+0.1")
    }
    :bad_tank_size => {
      go_to(tab, "Tables & tank")
      tab.type("Tank size in ml", "a pint")
      tab.press("tab")
      go_to(tab, "Timer")
    }
    :unfinished_reading => {
      wait(449.5s)
      tab.type("Developer temperature", "21")
      wait(1s)
      tab.press("5")
    }
  }

  expect_timer_clear_of_notices(tab)
}

test "a notice doesn't cover the clock's flag" with ClockSetting = SettableClock {} {
  set_time_limit(120s)
  tab = open_tab("/")
  pour_developer(tab)
  tab.set_storage_full(true)
  enter_reading(tab, "25")
  wait(297s)
  ClockSetting.ahead -= 7s
  wait(2s)
  expect tab.is_visible(css(".clock-flag"))
  for window in [(360, 600), (390, 844), (640, 320), (1024, 560), (1920, 1000)] {
    resize(tab, window)
    expect_timer_clear_of_notices(tab)
  }
}

test "every screen fits a phone's width" {
  tab = open_tab("/")
  tab.resize(360, 740)
  pour_developer(tab)
  for choice in Screen.all {
    go_to(tab, choice.title)
    expect not tab.overflows_horizontally(css("html"))
  }
}

test "Escape doesn't allow sound, so the page goes on asking for a touch" {
  request = "Tap the page or press a key to hear the calls."
  pour_developer(open_tab("/"))
  tab = open_tab("/")
  tab.press("escape")
  expect tab.is_visible(request)
  tab.press("space")
  expect not tab.is_visible(request)
}

test "random use never breaks the page" {
  set_time_limit(180s)
  open_tab("/").run_random_steps(150)
}
