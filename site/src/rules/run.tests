import ./samples { celsius, list_of, sample_run, second, seconds_for }

fn pressed_at(seconds: [Int]) -> Run {
  var run = sample_run()
  for count in seconds { run.apply(:press, second(count)) }
  run
}

test "eight presses take the film through four baths" {
  run = pressed_at([10, 492, 500, 560, 570, 930, 940, 1540])
  expect run.spent == [482_000, 60_000, 360_000, 600_000]
  expect run.phase == :ended and not run.is_abandoned
  expect [0, 1, 2].map(bottle => run.rolls_through(bottle)) == [2, 2, 0]
}

test "the key unlocks ten seconds before the end" {
  expect pressed_at([0, 469]).spent.is_empty()
  expect pressed_at([0, 470]).spent == [470_000]
}

test "each bath is lengthened by its own bottle" {
  expect seconds_for(sample_run()) == [480, 60, 360, 600]
}

test "an abandoned run has used what was poured, and pours no more" {
  var run = pressed_at([0])
  run.apply(:abandon, second(5))
  for count in 1..10 { run.apply(:press, second(count * 1000)) }
  expect run.is_abandoned and run.spent == [5000]
  expect run.rolls_through(0) == 2 and run.rolls_through(1) == 0
}

test "a reading can't reopen a development that's over" {
  var run = pressed_at([100])
  run.apply(:read(celsius(24)), second(340))
  run.apply(:read(celsius(10)), second(460))
  expect run.time_for(run.step()) == 360_000 and not run.development.has_left_table()
}

test "a reading in the last millisecond is taken, and leaves that millisecond to come" {
  var run = pressed_at([100])
  run.apply(:read(celsius(24)), second(580) - 1ms)
  expect run.development.latest.at == 479_999 and run.time_for(run.step()) == 480_000
}

test "a spell outside the table isn't forgotten when the clock is set back" {
  var run = pressed_at([4000])
  run.apply(:read(celsius(30)), second(4060))
  run.apply(:read(celsius(20)), second(each(4030, 400)))
  expect run.development.has_left_table()
  expect run.development.readings().map(reading => reading.temperature) == [20, 30, 20].map(celsius)
  expect (run.time_for(run.step()) - 480_000).abs() <= 1
}

test "the wash stays locked until its time is up" {
  before_the_wash: List<Int> = [0, 480, 480, 540, 540, 900, 900]
  expect pressed_at(before_the_wash + [1499]).phase == :soaking(second(900))
  expect pressed_at(before_the_wash + [1500]).phase == :ended
}

test "a bath that was forgotten for a year can still be drained" {
  expect pressed_at([0, 365 * 86_400]).spent == [30 * 86_400_000]
}

fn presoaking_since(start: Int) -> Run {
  var plan = sample_run().plan
  plan.recipe.baths = list_of([:presoak, :develop, :fix])
  var run = Run(plan, celsius(20), second(0))
  run.apply(:press, second(start))
  run
}

test "however long a presoak lasts, a reading in it only replaces the starting temperature" {
  var run = presoaking_since(100)

  // The second is longer after the pour than the whole development, and the third is before it.
  for (degrees, at) in [(30, 120), (10, 5000), (24, 50)] {
    run.apply(:read(celsius(degrees)), second(at))
    expect run.development.readings().map(reading => reading.temperature) == [celsius(degrees)]
    expect run.developing_time(second(at)) == 0
  }

  run.apply(:press, second(6000))
  run.apply(:press, second(7000))
  expect run.development.ends_at() == 240_000 and not run.development.has_left_table()
  expect run.developing_time(second(7010)) == 10_000 and run.developed() is none
  run.apply(:press, second(7240))
  run.apply(:press, second(7250))
  expect run.developing_time(second(7260)) == 240_000 and run.developed() == 240_000
}

test "a run that's abandoned before its developer has developed nothing, and used no bottle" {
  var run = presoaking_since(0)
  if each(false, true) { run.apply(:press, second(60)) }
  run.apply(:abandon, second(61))
  expect run.developed() is none and run.developing_time(second(99)) == 0
  expect run.pours() == 1 and run.rolls_through(0) == 0 and not run.takes_readings(second(99))
}
