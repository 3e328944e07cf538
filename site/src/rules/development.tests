import ./samples { celsius, round_table }

const minute = 60_000

test "at a steady temperature, it takes the table's time and the bottle's wear" {
  expect Development(round_table(), 0, celsius(20)).ends_at() == 8 * minute
  expect Development(round_table(), 25, celsius(20)).ends_at() == 10 * minute
}

test "a reading halfway changes only the second half" {
  var development = Development(round_table(), 0, celsius(20))
  development.read(celsius(24), 4 * minute)
  expect development.progress_at(4 * minute) == complete / 2
  expect development.ends_at() == 6 * minute

  // A quarter is left, at the pace of ten minutes.
  development.read(celsius(18), 5 * minute)
  expect development.ends_at() == 7 * minute + 30_000
}

test "a spell outside the table runs at the nearest row's pace, and is remembered" {
  var development = Development(round_table(), 0, celsius(30))
  development.read(celsius(20), 2 * minute)
  expect development.ends_at() == 6 * minute
  expect development.has_left_table()
}

test "a reading that's corrected before the pour is forgotten" {
  var development = Development(round_table(), 0, celsius(2))
  development.read(celsius(20), 0)
  expect development == Development(round_table(), 0, celsius(20))
}

test "a clock that's set back undoes nothing" {
  var development = Development(round_table(), 0, celsius(20))
  development.read(celsius(18), 4 * minute)
  development.read(celsius(24), 1 * minute)
  expect development.ends_at() == 6 * minute
}

type Degrees = Int where 17 <= it <= 25

test "it ends when a second-by-second tally does" (first: Degrees, drift: List<(u8, Degrees)>) {
  seconds_from_17 = [600.0, 600.0, 540.0, 480.0, 420.0, 360.0, 300.0, 240.0, 240.0]
  each_second = [first] + drift.flat_map(((seconds, degrees)) => List.filled(seconds, degrees))
  var development = Development(round_table(), 50, celsius(first))
  var degrees = first, second = 0, done = 0.0
  while done < 1.0 {
    if each_second.get(second) is some(next) and next != degrees {
      degrees = next
      development.read(celsius(degrees), second * 1000)
    }

    done += 1.0 / (seconds_from_17[degrees - 17] * 1.5)
    second += 1
  }

  // The tally ends somewhere in its last second, and rounding may add a millisecond.
  expect (second - 1) * 1000 <= development.ends_at() <= second * 1000 + 1
}

test "entering the same temperature every second doesn't move the end" {
  var development = Development(round_table(), 0, celsius(20))
  for second in 1..480 { development.read(celsius(20), second * 1000) }
  expect development.ends_at() == 8 * minute
}
