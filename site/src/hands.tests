// Steps and questions that the page tests share.
import test_tabs { BrowserTab, css, in_row, role, wait }
import ./state/device { Device }
import ./state/wall_clock { ClockSetting }

// Presses the big key, which has to have this label, and lets a second pass.
pub fn answer(tab: BrowserTab, label: Str) {
  tab.click(css("#big-key", text: label))
  wait(1s)
}

pub fn call(tab: BrowserTab) -> Text { tab.texts(css(".call > h2, .call > p")).join(": ") }

pub fn bath_times(tab: BrowserTab) -> List<Text> { tab.texts(css(".film-strip strong")) }

pub fn countdown(tab: BrowserTab) -> Text { tab.texts(css("[role=timer]")).join("") }

pub fn enter_reading(tab: BrowserTab, degrees: Str) {
  tab.type("Developer temperature", degrees)
  tab.press("enter")
}

// Begins a run and pours the developer. No time passes after the pour.
pub fn pour_developer(tab: BrowserTab) {
  answer(tab, "Begin")
  tab.click("Pouring now")
}

// The abandoned run stays on the timer.
pub fn abandon(tab: BrowserTab) {
  tab.click("Abandon")
  tab.click("Abandon it")
}

pub fn abandon_and_clear(tab: BrowserTab) {
  abandon(tab)
  wait(1s)
  answer(tab, "Next roll")
}

pub fn go_to(tab: BrowserTab, screen: Str) { tab.click(role(:tab, screen)) }

// With this in place of the real device, a test needs no Chromium.
pub data QuietDevice {}

pub QuietDevice is Device {
  fn allow_sound(self) -> Bool { true }
  fn announce(self, _notes: [F64], _words: Str, _interrupt: Bool) {}
  fn keep_awake(self, _is_wanted: Bool) {}
}

pub shared type SettableClock { pub ahead: Duration = 0s }

pub SettableClock is ClockSetting {
  fn offset(self) -> Duration { @ahead }
}

// Opens the only table's form, and types these baths in place of its own. Each is a title, and then
// any time, as in "Fix 5:00".
pub fn list_baths(tab: BrowserTab, baths: [Str]) {
  go_to(tab, "Tables & tank")
  tab.click("Edit")
  while tab.is_visible("Remove bath 1") { tab.click("Remove bath 1") }
  for index, bath in baths {
    (title, time) = if bath.has(':') { bath.cut_last(' ') } else { (bath, none) }
    tab.click("Add a bath")
    tab.type("Bath {index + 1}", title)
    if time is some(text) { tab.type("Time of bath {index + 1}", text) }
  }
}

// Saves that list, and goes back to the timer.
pub fn use_baths(tab: BrowserTab, baths: [Str]) {
  list_baths(tab, baths)
  tab.click("Save")
  expect not tab.is_visible("Save")
  go_to(tab, "Timer")
}

// Renames the only table, and goes back to the timer.
pub fn rename_table(tab: BrowserTab, name: Str) {
  go_to(tab, "Tables & tank")
  tab.click("Edit")
  tab.type("Name", name)
  tab.click("Save")
  go_to(tab, "Timer")
}

// Adds a liter of a chemical to the shelf.
pub fn add_liter(
  tab: BrowserTab,
  name: Str,
  chemical: Str,
  lasts: Int,
  percent: Int,
  used: Int = 0,
) {
  go_to(tab, "Bottles")
  tab.click("Add a bottle")
  tab.type("Name", name)
  tab.type("Chemical", chemical)
  tab.type("Rolls it lasts", "{lasts}")
  tab.type("% longer per roll", "{percent}")
  tab.type("Rolls that aren't in the log", "{used}")
  tab.click("Save")
}

// Retypes just the fields that are given, and goes back to the screen that she was on.
pub fn edit_bottle(
  tab: BrowserTab,
  label: Str,
  name: Str? = none,
  volume: Int? = none,
  lasts: Int? = none,
  percent: Int? = none,
  used: Int? = none,
) {
  screen = tab.texts(css("[role=tab][aria-selected=true]"))[0]
  go_to(tab, "Bottles")
  tab.click(in_row(label, "Edit"))
  if name is some(text) { tab.type("Name", text) }
  if volume is some(number) { tab.type("Volume in ml", "{number}") }
  if lasts is some(number) { tab.type("Rolls it lasts", "{number}") }
  if percent is some(number) { tab.type("% longer per roll", "{number}") }
  if used is some(number) { tab.type("Rolls that aren't in the log", "{number}") }
  tab.click("Save")
  go_to(tab, screen)
}

pub fn change_bottle(tab: BrowserTab, bath: Str, bottle: Str) {
  tab.click("Change bottles")
  tab.type("{bath} in", bottle)
  tab.click("Done")
}

pub fn end_bath_early(tab: BrowserTab) {
  tab.click("End bath early")
  tab.click("End it now")
}

// Pours each bath that's called, and drains it after its time. Returns the calls to pour.
pub fn soak(tab: BrowserTab, times: [Duration]) -> List<Text> {
  var heard = List<Text>()
  for time in times {
    heard.push(call(tab))
    tab.click("Pouring now")
    wait(time)
    answer(tab, "Tank is empty")
  }

  heard
}

// Each bottle's count, in the shelf's order.
pub fn rolls_used(tab: BrowserTab) -> List<Text> {
  go_to(tab, "Bottles")
  used = tab.texts(css(".used")).map(text => text.replace(" rolls used", ""))
  go_to(tab, "Timer")
  used
}

// Each entry's Temperature, Developed, Bottles and Remarks.
pub fn logged(tab: BrowserTab) -> List<Text> {
  go_to(tab, "Log")
  cells = tab.texts(css("tbody td:nth-last-child(-n+4)"))
  go_to(tab, "Timer")
  cells
}
