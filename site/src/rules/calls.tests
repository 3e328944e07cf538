import ./agitation { Agitation }
import ./bath { Bath }
import ./bath_list { BathList }
import ./samples { celsius, list_of, sample_run, second }

fn words(run: Run, at: Int) -> Text { "{headline(run, second(at))}: {detail(run, second(at))}" }

test "a bath is called from its pour to its drain" {
  var run = sample_run()
  expect words(run, 0) == "Pour in the developer: 600 ml from D-76."
  run.apply(:press, second(0))
  expect words(run, 0) == "Agitate: Keep going for 0:30."
  expect words(run, 30) == "Let it rest: Agitate in 0:30."
  expect words(run, 63) == "Agitate: Keep going for 0:07."
  expect words(run, 430) == "Let it rest: Pour out in 0:40."
  expect words(run, 470) == "Pour out the developer: Drain the tank back into D-76."
  expect words(run, 480) == "Time is up: Drain the tank back into D-76."
  run.apply(:press, second(480))
  expect words(run, 480) == "Pour in the stop bath: 600 ml, mixed for one use."
  run.apply(:press, second(490))
  expect words(run, 540) == "Pour out the stop bath: Drain the tank. The stop bath isn't kept."
}

test "a bath that cools gets more agitations, on the same beat" {
  var run = sample_run()
  run.apply(:press, second(0))
  expect spells(run).last()?.from == 420_000
  run.apply(:read(celsius(18)), second(240))
  expect spells(run).last()?.from == 480_000
}

test "the clock wakes for the countdown's seconds and for the agitation's" {
  var run = sample_run()
  run.apply(:press, second(0))
  expect until_next_second(run, second(0)) == 1s

  // Development now ends at 4:00.5.
  run.apply(:read(celsius(24)), second(1))
  expect until_next_second(run, second(1) + 200ms) == 300ms
  expect until_next_second(run, second(1) + 600ms) == 400ms
}

test "her agitation is for the developer alone, and the wash gets none" {
  var plan = sample_run().plan
  plan.recipe.agitation = Agitation { first: 45, burst: 5, interval: 200 }
  plan.recipe.baths = BathList.usual(60, 125, 600)
  var run = Run(plan, celsius(20), second(0)), heard = List<Text>()
  for start in 0..4000 by 1000 {
    run.apply(:press, second(start))
    var changes = List<Text>(), last = Call.pour_in
    for passed in 0..1000 {
      call = call_at(run, second(start + passed))
      if call != last { changes.push("{passed} {call.name}") }
      last = call
    }

    heard.push(changes.join(", "))
    run.apply(:press, second(start + 1000))
  }

  expect heard == [
    "0 agitate, 45 rest, 200 agitate, 205 rest, 400 agitate, 405 rest, 470 pour_out, 480 overdue",
    "0 agitate, 30 rest, 50 pour_out, 60 overdue",
    "0 agitate, 30 rest, 60 agitate, 70 rest, 120 agitate, 130 rest, 140 pour_out, 150 overdue",
    "0 rest, 600 overdue",
  ]
}

test "bleach and wash aid are agitated as fixer is, a final rinse rests, and each is called by name" {
  (bath, name, at_first) = each(
    (Bath.bleach, "bleach", "Agitate: Keep going for 0:25."),
    (Bath.wash_aid, "wash aid", "Agitate: Keep going for 0:25."),
    (Bath.final_rinse, "final rinse", "Let it rest: Pour out in 0:45."),
  )

  var plan = sample_run().plan
  plan.recipe.baths = list_of([:develop, bath])
  var run = Run(plan, celsius(20), second(0))
  run.apply(:press, second(0))
  run.apply(:press, second(480))
  expect words(run, 480) == "Pour in the {name}: 600 ml, mixed for one use."
  run.apply(:press, second(500))
  expect words(run, 505) == at_first
  expect words(run, 550) == "Pour out the {name}: Drain the tank. The {name} isn't kept."
  run.apply(:press, second(550))
  expect words(run, 550) == "Hang it up to dry: It's in the log."
}
