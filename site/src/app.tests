// These tests use the real speaker and wake lock, in Chromium.
import test_tabs { BrowserTab, css, open_tab, wait }
import ./hands { SettableClock, enter_reading, go_to, pour_developer }

with test_tabs

test "on a phone, the dial, the thermometer, a flag and the key are all in sight" {
  tab = open_tab("/")
  tab.resize(390, 740)
  pour_developer(tab)
  wait(5s)
  nudges = tab.bounding_box(css(".nudges"))
  enter_reading(tab, "25")
  dock = tab.bounding_box(css(".dock"))
  expect tab.count(css(".dock .flag")) == 1 and tab.bounding_box(css(".nudges")) == nudges
  expect tab.bounding_box(css(".dial")).y > 0.0
  expect nudges.y + nudges.height <= dock.y and dock.y + dock.height <= 740.0
}

test "on a phone that's lying on its side, the key doesn't hide the countdown" {
  tab = open_tab("/")
  tab.resize(740, 340)
  pour_developer(tab)
  expect not tab.bounding_box(css("[role=timer]")).overlaps(tab.bounding_box(css(".dock")))
}

fn expect_no_scrolling(tab: BrowserTab) {
  for (width, height) in [
    (360, 600), (390, 740), (640, 320), (740, 340), (900, 380), (800, 500), (768, 1000),
    (1024, 560), (1366, 620), (1920, 1000),
  ] {
    tab.resize(width, height)
    dock = tab.bounding_box(css(".dock"))
    parts = tab.bounding_boxes(css("[role=timer], .call > h2"))
    expect not parts.any(part => part.overlaps(dock))
    for part in parts + tab.bounding_boxes(css(".flag, #big-key")) {
      expect part.y >= 0.0 and part.y + part.height <= F64(height)
    }
  }
}

test "whatever the window's shape, the countdown, the call, a flag and the key need no scrolling" {
  set_time_limit(120s)
  tab = open_tab("/")
  enter_reading(tab, "25")
  pour_developer(tab)
  wait(291s)
  expect_no_scrolling(tab)
}

test "the clock's flag hides nothing, even beside another two"
    with ClockSetting = SettableClock {} {
  set_time_limit(120s)
  first = open_tab("/")
  pour_developer(first)
  enter_reading(first, "25")
  first.close()
  wait(297s)
  tab = open_tab("/")
  ClockSetting.ahead -= 7s
  wait(2s)
  expect tab.count(css(".flag")) == 3 and tab.is_visible("Pour out the developer")
  expect_no_scrolling(tab)
  tab.click(css("h1"))
  expect tab.count(css(".flag")) == 2
  expect_no_scrolling(tab)

  // It's still there when she has scrolled down to the thermometer.
  tab.resize(360, 600)
  tab.scroll_by(css(".dial"), 0.0, 160.0)
  wait(1s)
  flag = tab.bounding_box(css(".clock-flag"))
  expect tab.bounding_box(css(".masthead")).y < -100.0 and flag.y == 0.0
  expect not flag.overlaps(tab.bounding_box(css("[role=timer]")))
}

type Mishap = full_disk | bad_tank_size | unfinished_reading

test "whatever a notice is about, it leaves the key, the countdown and the call in sight" {
  set_time_limit(120s)
  tab = open_tab("/")
  tab.resize(each(390, 1280), 740)
  pour_developer(tab)
  match each(Mishap.all) {
    :full_disk => {
      tab.set_storage_full(true)
      tab.click("+0.1")
    }
    :bad_tank_size => {
      go_to(tab, "Tables & tank")
      tab.type("Tank size in ml", "a pint")
      tab.press("tab")
      go_to(tab, "Timer")
    }
    :unfinished_reading => {
      wait(449.5s)
      tab.type("Developer temperature", "21")
      wait(1s)
      tab.press("5")
    }
  }

  notice = tab.bounding_box(css("#notices"))
  for part in tab.bounding_boxes(css("#big-key, [role=timer], .call > h2")) {
    expect not notice.overlaps(part)
  }
}

test "a notice doesn't cover the clock's flag" with ClockSetting = SettableClock {} {
  set_time_limit(120s)
  tab = open_tab("/")
  pour_developer(tab)
  tab.set_storage_full(true)
  enter_reading(tab, "25")
  wait(297s)
  ClockSetting.ahead -= 7s
  wait(2s)
  expect tab.is_visible(css(".clock-flag"))
  for (width, height) in [(360, 600), (390, 844), (640, 320), (1024, 560), (1920, 1000)] {
    tab.resize(width, height)
    notice = tab.bounding_box(css("#notices"))
    for part in tab.bounding_boxes(css(".flag, #big-key, [role=timer], .call > h2")) {
      expect not notice.overlaps(part)
    }
  }
}

test "every screen fits a phone's width" {
  tab = open_tab("/")
  tab.resize(360, 740)
  pour_developer(tab)
  for choice in Screen.all {
    go_to(tab, choice.title)
    expect not tab.overflows_horizontally(css("html"))
  }
}

test "Escape doesn't allow sound, so the page goes on asking for a touch" {
  request = "Tap the page or press a key to hear the calls."
  pour_developer(open_tab("/"))
  tab = open_tab("/")
  tab.press("escape")
  expect tab.is_visible(request)
  tab.press("space")
  expect not tab.is_visible(request)
}

test "random use never breaks the page" {
  set_time_limit(180s)
  open_tab("/").run_random_steps(150)
}
