// A generated evening's work in two tabs, checked against a notebook that's kept by hand. It shares
// no code with the rules, so it covers what the page passes to them and what it draws from them.
import random
import test_tabs { BrowserTab, css, open_tab, wait }
import ./hands {
  QuietDevice, abandon_and_clear, add_liter, answer, countdown, edit_bottle, end_bath_early,
  enter_reading, go_to, use_baths,
}
import ./state/device { Device }

with test_tabs, Device = QuietDevice {}

// These are the examples that a first visit finds. The table goes from 18 °C to 24 °C.
const seconds_from_17 = [540, 540, 495, 450, 410, 370, 335, 300, 300]

// `bath` is its bath's title. `used` counts all its rolls, including the `unlogged` ones.
data Bottle {
  bath: Text,
  name: Text,
  percent_per_roll: Int,
  is_chosen: Bool = true,
  batch: Int = 1,
  used: Int = 0,
  unlogged: Int = 0,
}

fn Bottle.label(self) -> Text {
  if @batch > 1 { "{@name} (batch {@batch})" } else { @name }
}

// The shelf, in its order. She adds the bleach and the second fixer herself.
const first_shelf: List<Bottle> = [
  Bottle { bath: "Develop", name: "D-76 stock", percent_per_roll: 10 },
  Bottle { bath: "Stop", name: "Citric stop", percent_per_roll: 0 },
  Bottle { bath: "Bleach", name: "Kit bleach", percent_per_roll: 5 },
  Bottle { bath: "Fix", name: "Rapid fixer", percent_per_roll: 4 },
  Bottle { bath: "Fix", name: "Spare fixer", percent_per_roll: 7, is_chosen: false },
]

// The lists that she gives the table, with each bath's minutes. It starts with the first.
const lists: List<List<(Str, Int)>> = [
  [("Develop", 0), ("Stop", 1), ("Fix", 5), ("Wash", 10)],
  [("Presoak", 9), ("Develop", 0), ("Bleach", 6), ("Wash", 3), ("Fix", 4), ("Wash", 2)],
  [("Presoak", 1), ("Develop", 0), ("Fix", 3), ("Stop", 2), ("Final rinse", 1)],
  [("Presoak", 2), ("Develop", 0)],
]

type Degrees = Int where 17 <= it <= 25

type Move =
  | go_on(presses: Int)
  | wait_and_read(seconds: Int, degrees: Degrees)
  | abandon
  | change_rolls
  | change_list(Int)
  | change_bottle(id: Int)
  | edit_bottle(id: Int, unlogged: Int)
  | mix_fresh
  | rehearse
  | reload

// Most moves carry on with the run, or few runs would get as far as the fixer.
fn random_move(edit dice: random.Rng) -> Move {
  match dice.below(36) {
    0 => :abandon
    1 => :change_rolls
    2 => :mix_fresh
    3 => :rehearse
    4 | 5 => :reload
    24 | 25 => :change_list(dice.below(lists.size))
    26..=31 => :change_bottle(dice.below(first_shelf.size))
    32..=35 => :edit_bottle(dice.below(first_shelf.size), dice.below(5))
    6..=13 => :go_on(1 + dice.below(3))
    else => :wait_and_read(dice.below(200), 17 + dice.below(9))
  }
}

// One tankful. After an odd number of presses it has a bath in it, and two for each finish it.
data Tankful {
  list: Int,
  presses: Int = 0,
  percent_at_pour: Int = 0,
  done: F64 = 0.0,
  has_been_outside: Bool = false,
}

fn Tankful.is_finished(self) -> Bool { @presses == 2 * lists[@list].size }

// The title and the minutes of the bath that's in the tank, or is next.
fn Tankful.bath(self) -> (Str, Int) { lists[@list][@presses / 2] }

data Notebook {
  list: Int = 0,
  tankful: Tankful? = none,
  degrees: Degrees = 20,
  rolls: Int = 1,
  shelf: List<Bottle> = first_shelf,
  logged: Int = 0,
}

fn Notebook.next_tankful(self) -> Tankful { Tankful { list: @list } }

// The bottle's place on the shelf. It's none for water, and for a bath that's mixed for one use.
fn Notebook.chosen_for(self, title: Str) -> Int? {
  @shelf.find_where(bottle => bottle.is_chosen and bottle.bath == title)
}

fn Notebook.percent_added(self, title: Str) -> Int {
  id = @chosen_for(title) else return 0
  @shelf[id].used * @shelf[id].percent_per_roll
}

fn Notebook.full_time(self, tankful: Tankful) -> F64 {
  (title, minutes) = tankful.bath()
  fresh = if title == "Develop" { seconds_from_17[@degrees - 17] } else { minutes * 60 }
  added = if tankful.presses % 2 == 1 { tankful.percent_at_pour } else { @percent_added(title) }
  F64(fresh * (100 + added)) / 100.0
}

fn Notebook.is_outside(self) -> Bool { not 18 <= @degrees <= 24 }

fn pass_time(edit book: Notebook, seconds: Int) {
  wait(seconds * 1s)
  var tankful = book.tankful else return
  if tankful.presses % 2 == 0 or seconds == 0 { return }
  tankful.done += F64(seconds) / book.full_time(tankful)
  if tankful.bath().0 == "Develop" and book.is_outside() { tankful.has_been_outside = true }
  book.tankful = tankful
}

fn go_on(edit book: Notebook, tab: BrowserTab) {
  if tab.is_visible("End bath early") { end_bath_early(tab) } else { tab.click(css("#big-key")) }
  match book.tankful {
    none => book.tankful = book.next_tankful()
    some(tankful) if tankful.is_finished() => book.tankful = none
    some(tankful) => {
      title = tankful.bath().0
      percent_at_pour = book.percent_added(title)
      if tankful.presses == 0 { book.logged += book.rolls }
      if tankful.presses % 2 == 0 and book.chosen_for(title) is some(id) {
        book.shelf[id].used += book.rolls
      }

      book.tankful = Tankful { ..tankful, presses: tankful.presses + 1, percent_at_pour, done: 0.0 }
    }
  }

  pass_time(edit book, 1)
}

fn clear_timer(edit book: Notebook, tab: BrowserTab) {
  tankful = book.tankful.take() else return
  match tankful.presses {
    0 => {
      tab.click("Go back")
      wait(1s)
    }
    _ if tankful.is_finished() => answer(tab, "Next roll")
    else => abandon_and_clear(tab)
  }
}

// She changes to this bottle, or to "One use" if the run has it already.
fn change_bottle(edit book: Notebook, tab: BrowserTab, id: Int) {
  tankful = book.tankful else return
  title = book.shelf[id].bath
  place = lists[tankful.list].find_where(bath => bath.0 == title) else return
  if tankful.is_finished() { return }
  tab.click("Change bottles")
  is_poured = tankful.presses > 2 * place
  expect tab.is_disabled("{title} in") == is_poured
  if not is_poured {
    is_one_use = book.shelf[id].is_chosen
    tab.type("{title} in", if is_one_use { "One use" } else { book.shelf[id].label() })
    for other, edit bottle in book.shelf {
      if bottle.bath == title { bottle.is_chosen = other == id and not is_one_use }
    }
  }

  tab.click("Done")
}

// She renames a bottle, and corrects the rolls that aren't in the log.
fn correct_bottle(edit bottle: Bottle, tab: BrowserTab, unlogged: Int) {
  name = "{bottle.name} {unlogged}"
  edit_bottle(tab, bottle.label(), name: name, used: unlogged)
  bottle.name = name
  bottle.used += unlogged - bottle.unlogged
  bottle.unlogged = unlogged
}

fn make_move(edit book: Notebook, tab: BrowserTab, move: Move) {
  if move is :abandon | :change_rolls | :mix_fresh | :rehearse { clear_timer(edit book, tab) }
  match move {
    :go_on(presses) => for _ in 0..presses { go_on(edit book, tab) }
    :wait_and_read(seconds, degrees) => {
      pass_time(edit book, seconds)
      if tab.is_visible("Developer temperature") {
        enter_reading(tab, "{degrees}")
        book.degrees = degrees
      }
    }
    :abandon => {}
    :change_rolls => {
      book.rolls = 3 - book.rolls
      tab.type("Rolls in tank", "{book.rolls}")
    }
    :change_list(list) => {
      typed = lists[list].map(((title, minutes)) => {
        if minutes == 0 { Text(title) } else { "{title} {minutes}:00" }
      })

      use_baths(tab, typed.map(text => text[..]))
      book.list = list
    }
    :change_bottle(id) => change_bottle(edit book, tab, id)
    :edit_bottle(id, unlogged) => correct_bottle(edit book.shelf[id], tab, unlogged)
    :mix_fresh => {
      go_to(tab, "Bottles")
      tab.click(css(".develop button", text: "Mix fresh"))
      tab.click("Replace it")
      go_to(tab, "Timer")
      spent = book.shelf[0]
      book.shelf[0] = Bottle { ..spent, batch: spent.batch + 1, used: 0, unlogged: 0 }
    }
    :rehearse => {
      tab.click("Rehearse at 10× speed")
      answer(tab, "Pouring now")
      tab.click("+0.5")
      tab.click("End rehearsal")
    }
    :reload => tab.reload()
  }
}

// It's negative once the bath has run over.
fn seconds_on_dial(tab: BrowserTab) -> Int {
  text = countdown(tab)
  parts = text.split(':').list().map(part => part.to_int() else panic("the dial shows {text}"))
  (parts[0] * 60 + parts[1]) * if text.starts_with("+") { -1 } else { 1 }
}

fn check_timer(book: Notebook, tab: BrowserTab) {
  tankful = book.tankful else book.next_tankful()
  is_flagged = tab.count(css(".flag"), showing: "your table") == 1
  expect is_flagged == (tankful.has_been_outside or book.is_outside())
  expect tab.count(css(".flag"), showing: "set back") == 0
  expect tab.is_visible("Hang it up to dry") == tankful.is_finished()
  expect tab.texts(css(".film-strip span")) == lists[tankful.list].map(bath => copy bath.0)
  if tankful.is_finished() { return }
  title = tankful.bath().0
  if book.tankful is not none { expect tab.texts(css("[aria-current=true] span")) == [title] }
  is_on_shelf = book.shelf.any(bottle => bottle.bath == title)
  if book.tankful is not none and tankful.presses % 2 == 0 and is_on_shelf {
    source = if book.chosen_for(title) is some(id) {
      " from {book.shelf[id].label()}"
    } else {
      ", mixed for one use"
    }

    expect tab.texts(css(".call > p")) == ["600 ml{source}."]
  }

  // The dial rounds up to a second, and rounding the progress may first add a millisecond.
  left = (1.0 - tankful.done) * book.full_time(tankful)
  expect left - 0.000_001 <= F64(seconds_on_dial(tab)) <= left + 1.001
  takes_readings = title == "Presoak" or (title == "Develop" and seconds_on_dial(tab) > 0)
  expect tab.is_visible("Developer temperature") == takes_readings
}

fn check_counts(book: Notebook, tab: BrowserTab) {
  go_to(tab, "Bottles")
  expect tab.texts(css(".used")).filter_map(text => text.cut(' ').0.to_int())
    == book.shelf.map(bottle => bottle.used)
  go_to(tab, "Log")
  expect tab.is_visible("{book.logged.with_noun("roll", "rolls")} so far")
  go_to(tab, "Timer")
}

// An evening takes seconds, so this tries a few long ones. Widen the range to try more.
test "the dial, the flag, the bottles and the log agree with her notebook" {
  set_time_limit(180s)
  (left, right) = (open_tab("/"), open_tab("/"))
  seed = each(0..8)
  var book = Notebook {}, dice = random.new(seed)
  add_liter(left, "Kit bleach", "bleach", 99, 5)
  add_liter(left, "Spare fixer", "fixer", 99, 7)
  make_move(edit book, left, :change_list(seed % lists.size))
  for _ in 0..37 {
    (working, watching) = if dice.below(2) == 0 { (left, right) } else { (right, left) }
    make_move(edit book, working, random_move(edit dice))
    check_timer(book, working)
    check_counts(book, watching)
  }
}
