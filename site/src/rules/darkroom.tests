import ./bath_list { BathList, Step }
import ./samples { bottle_of, celsius, list_of, round_recipe, second, seconds_for }
import ./setup { Tank }

const usual_chemicals: List<Bath> = [:develop, :stop, :fix]

// Two rolls are in the tank, and bottles 0, 1 and 2 are the developer, the stop and the fixer.
fn stocked() -> Darkroom {
  var room = Darkroom(Setup { tank: Tank { volume: 600, reels: 2 }, rolls: 2 })
  room.setup.save_recipe("round", round_recipe())
  for bath in usual_chemicals { room.add_bottle(bottle_of(bath)) }
  room
}

fn send(edit room: Darkroom, commands: [Command]) {
  for command in commands { room.apply(command, room.stage(), second(0)) }
}

fn counts(room: Darkroom) -> List<Int> {
  List.filled_by(room.shelf.bottles.size, id => room.rolls_used(id))
}

test "an abandoned run lengthens the next one, by the bottles that it used" {
  var room = stocked()
  room.begin(second(0))
  send(edit room, [:press, :cut_short, :press, :cut_short, :abandon])
  room.put_away()
  expect counts(room) == [2, 2, 0]
  next = room.next_run(second(0)) else panic("there's a recipe")
  expect seconds_for(next) == [576, 72, 300, 600]
}

test "two answers to one call pour nothing further" {
  var room = stocked()
  room.begin(second(0))
  send(edit room, [:press])
  seen = room.stage()
  room.apply(:press, seen, second(480))
  room.apply(:press, seen, second(481))
  expect counts(room) == [2, 0, 0]
}

test "a run that never got wet isn't logged" {
  var room = stocked()
  room.begin(second(0))
  send(edit room, [:abandon])
  room.put_away()
  expect room == stocked()
}

test "a reading reaches the run on the timer, and not the one before it" {
  var room = stocked()
  room.begin(second(0))
  send(edit room, [:press, :abandon])
  room.put_away()
  earlier = room.runs[0]
  room.begin(second(0))
  send(edit room, [:press])

  // With a fifth added for wear, it takes 576 seconds at 20 °C and 288 at 24 °C.
  room.take_reading(celsius(24), second(288))
  expect room.current()?.development.ends_at() == 432_000 and room.runs[0] == earlier
}

test "retiring a bottle moves no rolls to its twin, or to the next one that's added" {
  var room = stocked()
  room.add_bottle(bottle_of(:develop))
  room.begin(second(0))
  send(edit room, [:press, :cut_short, :press, :abandon])
  room.retire_bottle(0, mixes_fresh: false, told: Handover { bath: :develop, successor: 3 })
  room.add_bottle(bottle_of(:develop))
  expect room.shelf.bottles_of(:develop) == [3, 4] and counts(room) == [2, 2, 0, 0, 0]
}

test "each bath's time follows its own bottle, up to ten times the fresh one" {
  var room = stocked()
  room.edit_bottle(1, Bottle { ..bottle_of(:stop), earlier_rolls: 9999, percent_per_roll: 100 })
  room.edit_bottle(2, Bottle { ..bottle_of(:fix), earlier_rolls: 3, percent_per_roll: 7 })
  room.add_bottle(Bottle { ..bottle_of(:develop), earlier_rolls: 5 })
  room.choose_bottle(:develop, 3)
  room.take_reading(celsius(19), second(0))
  room.begin(second(0))
  expect seconds_for(room.runs[0]) == [810, 600, 363, 600]
}

test "a run follows its table's list, and uses only the bottles on it" {
  var room = stocked()
  baths = BathList.from_steps([
    Step { bath: :develop },
    Step { bath: :wash, time: 30 },
    Step { bath: :wash, time: 40 },
    Step { bath: :fix, time: 50 },
  ])
  room.setup.recipes["round"].baths = baths
  room.begin(second(0))
  room.setup.save_recipe("round", round_recipe())
  expect seconds_for(room.runs[0]) == [480, 30, 40, 50] and not room.is_in_use(1)
  for bath in [Bath.develop, Bath.wash, Bath.wash, Bath.fix] {
    expect room.runs[0].phase == :waiting and room.runs[0].bath() == bath
    expect counts(room)[2] == 0
    send(edit room, [:press, :cut_short])
  }

  expect room.runs[0].phase == :ended and counts(room) == [2, 0, 2]
}

// Bottles 3, 4 and 5 are spares for the other three. Each has done five rolls, and so adds a half.
fn with_spares() -> Darkroom {
  var room = stocked()
  for bath in usual_chemicals {
    room.add_bottle(Bottle { ..bottle_of(bath), earlier_rolls: 5 })
  }

  room
}

test "a bath's bottle can be changed until it's poured, and the rolls go to the one that was" {
  (place, presses) = (each(0..3), each(0..=8))
  var room = with_spares(), times: List<Int> = [480, 60, 300, 600]
  var used: List<Int> = [2, 2, 2, 5, 5, 5]
  room.begin(second(0))
  for press in 0..=8 {
    if press == presses { room.choose_bottle(usual_chemicals[place], place + 3) }
    room.apply(:press, room.stage(), second(press * 1000))
  }

  if presses <= place * 2 {
    times[place] = times[place] * 3 / 2
    (used[place], used[place + 3]) = (0, 7)
  }

  expect seconds_for(room.runs[0]) == times and counts(room) == used
  expect room.runs[0].spent == List.filled(4, 1_000_000)
}

test "a run takes no bottle that's retired, of another chemical or not on its list" {
  var room = with_spares()
  room.add_bottle(bottle_of(:bleach))
  room.retire_bottle(5, mixes_fresh: false)
  room.begin(second(0))
  before = room.runs
  (bath, id) = each((Bath.fix, 5), (Bath.fix, 4), (Bath.fix, 99), (Bath.bleach, 6))
  room.choose_bottle(bath, id)
  expect room.runs == before
}

test "a press that was meant for the old bottle doesn't pour the new one" {
  var room = with_spares()
  room.begin(second(0))
  seen = room.stage()
  room.choose_bottle(:develop, 3)
  room.apply(:press, seen, second(1))
  expect room.runs[0].pours() == 0
}

// The first build saved this, with a run that was abandoned, one that finished and one under way.
const first_layout: Str = embed "first_layout.json"

test "a darkroom that the first build saved is still read, with its counts and its clock" {
  room = json.decode<Darkroom>(first_layout)
  expect counts(room) == [2, 2, 2, 4]

  // A fifth was done in 108 seconds, and the rest takes four fifths of 360.
  expect room.current()?.development.ends_at() == 396_000
}

test "a saved darkroom that contradicts itself is refused" {
  (right, wrong) = each(
    (`"bottle":3`, `"bottle":4`),
    (`"bottle":3`, `"bottle":2`),
    (`"is_busy":true`, `"is_busy":false`),
    (`"is_abandoned":true`, `"is_abandoned":false`),
    (`"until":108000`, `"until":100000`),
    (`"wear":20}`, `"wear":0}`),
  )

  expect json.try_decode<Darkroom>(first_layout.replace(right, wrong)) is none
}

type Move = begin | next | next_twice | abandon | put_away | mix_fresh(Bath) | reload

test "the counts match a tally that's kept on each bottle" (moves: List<Move>) {
  var room = stocked(), tally: List<Int> = [0, 0, 0]

  // A run takes eight presses, and the first, third and fifth pour from a bottle.
  var presses = 0, is_on_timer = true, clock = 0
  room.begin(second(0))
  for move in moves {
    match move {
      :begin => {
        room.begin(second(clock))
        if not is_on_timer { (presses, is_on_timer) = (0, true) }
      }
      :next | :next_twice => for _ in 0..(if move == :next { 1 } else { 2 }) {
        clock += 10_000
        room.apply(:press, room.stage(), second(clock))
        if presses is 0 | 2 | 4 { tally[room.shelf.chosen[usual_chemicals[presses / 2]]] += 2 }
        presses = min(presses + 1, 8)
      }
      :abandon => {
        send(edit room, [:abandon])
        presses = 8
      }
      :put_away => {
        room.put_away()
        if presses == 8 { is_on_timer = false }
      }
      :mix_fresh(bath) => if room.shelf.chosen.get(bath) is some(id) {
        room.retire_bottle(id, mixes_fresh: true)
        if presses == 8 { tally.push(0) }
      }
      :reload => room = json.decode<Darkroom>(json.encode(room))
    }

    expect counts(room) == tally
  }
}

type Chore = add(Bath) | choose(place: u8) | one_use(Bath) | retire(place: u8, mixes_fresh: Bool)

// A bottle as she'd describe it, with a tick if it's chosen and a stroke for each roll.
data Jar { bath: Bath, is_there: Bool = true, is_ticked: Bool, strokes: Int = 0 }

fn jars_of(jars: [Jar], bath: Bath) -> List<Int> {
  List.filled_by(jars.size, id => id).filter(id => jars[id].is_there and jars[id].bath == bath)
}

test "after any work on the shelf, a roll counts against just the bottles that she'd expect" (
  chores: List<Chore>,
) {
  var room = stocked(), jars = usual_chemicals.map(bath => Jar { bath, is_ticked: true })
  room.setup.recipes["round"].baths =
    list_of([:develop, :bleach, :wash, :fix, :final_rinse, :wash_aid])
  for chore in chores {
    match chore {
      :add(bath) => if not bath.is_water() {
        room.add_bottle(bottle_of(bath))
        jars.push(Jar { bath, is_ticked: jars_of(jars, bath).is_empty() })
      }
      :choose(place) => {
        id = Int(place) % jars.size
        bath = jars[id].bath
        room.choose_bottle(bath, id)
        if jars[id].is_there {
          for other in jars_of(jars, bath) { jars[other].is_ticked = other == id }
        }
      }
      :one_use(bath) => {
        room.choose_bottle(bath, none)
        for id in jars_of(jars, bath) { jars[id].is_ticked = false }
      }
      :retire(place, mixes_fresh) => {
        id = Int(place) % jars.size
        room.retire_bottle(id, mixes_fresh, room.shelf.handover(id, mixes_fresh))
        was = jars[id]
        jars[id] = Jar { ..was, is_there: false, is_ticked: false }
        if mixes_fresh {
          if was.is_there { jars.push(Jar { ..was, strokes: 0 }) }
        } else if was.is_ticked and jars_of(jars, was.bath) is [only] {
          jars[only].is_ticked = true
        }
      }
    }

    room.begin(second(0))
    for _ in 0..5 { send(edit room, [:press, :cut_short]) }
    send(edit room, [:abandon])
    room.put_away()

    // The stop isn't listed, and the run never gets to the wash aid.
    for edit jar in jars {
      if jar.is_ticked and jar.bath is not :stop | :wash_aid { jar.strokes += 2 }
    }

    expect counts(room) == jars.map(jar => jar.strokes)
  }
}
