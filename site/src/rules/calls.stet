// What the timer tells the photographer to do, and in which words.
import ./agitation { Spell }
import ./development { complete }
import ./run { Run }
import ./temperature { Temperature }
import ./times

pub type Call = pour_in | agitate | rest | pour_out | overdue | finished | abandoned

pub const clock_warning = "The device's clock was set back. Time this bath by another clock."

pub fn spells(run: Run) -> List<Spell> {
  run.plan.recipe.agitation_in(run.bath()).spells(run.drains_at(run.step()))
}

spec fn time_left(run: Run, now: Moment) -> Int { run.time_for(run.step()) - run.elapsed(now) }

pub fn call_at(run: Run, now: Moment) -> Call {
  claim never panics

  // She's never told to pour while the key is locked, or to wait while it isn't.
  claim (result is :agitate | :rest) == run.is_locked(now)
  claim (result == :pour_in) == (run.phase == :waiting)
  claim (result == :overdue) == (run.phase is :soaking(_) and time_left(run, now) <= 0)

  // She's told to hang up only a film that has been through every bath on its list.
  claim (result == :finished) == (run.spent.size == run.steps().size and not run.is_abandoned)
  claim (result == :abandoned) == run.is_abandoned

  if run.phase == :waiting { return :pour_in }
  if run.phase == :ended {
    return if run.is_abandoned { :abandoned } else { :finished }
  }

  elapsed = run.elapsed(now)
  if elapsed >= run.drains_at(run.step()) {
    return if elapsed >= run.time_for(run.step()) { :overdue } else { :pour_out }
  }

  if spells(run).any(spell => spell.from <= elapsed < spell.until) { :agitate } else { :rest }
}

// Unless the clock has been set back, time is up just when the film is fully developed.
pub proof fn time_is_up_when_developed(run: Run, now: Moment) {
  require run.bath() == :develop and run.phase is :soaking(_)
  require run.elapsed(now) >= run.development.latest.at

  spec is_developed = run.development.progress_at(run.elapsed(now)) >= complete
  claim (call_at(run, now) == :overdue) == is_developed
}

// A few words, to be read across the room or spoken aloud.
pub fn headline(run: Run, now: Moment) -> Text {
  bath = run.bath()
  match call_at(run, now) {
    :pour_in => if bath == :wash { "Start the wash" } else { "Pour in the {bath.liquid}" }
    :agitate => "Agitate"
    :rest => if bath == :wash { "Keep washing" } else { "Let it rest" }
    :pour_out => "Pour out the {bath.liquid}"
    :overdue => "Time is up"
    :finished => "Hang it up to dry"
    :abandoned => "Abandoned"
  }
}

pub fn detail(run: Run, now: Moment) -> Text {
  // The bottle that she's told to pour is the one whose wear times the bath.
  claim if run.phase == :waiting and not run.bath().is_water() {
    fresh = run.plan.recipe.fresh_time(run.step(), run.development.latest.temperature) * 1000
    time = run.time_for(run.step())
    if run.plan.source(run.bath()) is some(source) {
      result == "{run.plan.volume} ml from {source.label}."
        and time * 100 == fresh * (100 + source.wear)
    } else {
      result == "{run.plan.volume} ml, mixed for one use." and time == fresh
    }
  }

  // And it's the one that she's told to pour it back into.
  claim if call_at(run, now) is :pour_out | :overdue and not run.bath().is_water() {
    run.plan.source(run.bath()) is not some(source)
      or result == "Drain the tank back into {source.label}."
  }

  bottle = run.plan.source(run.bath())?.label
  match (call_at(run, now), bottle) {
    (:pour_in, _) if run.bath() == :wash => "Fill the tank with running water."
    (:pour_in, _) if run.bath() == :presoak => "{run.plan.volume} ml of water."
    (:pour_in, some(label)) => "{run.plan.volume} ml from {label}."
    (:pour_in, none) => "{run.plan.volume} ml, mixed for one use."
    (:agitate | :rest, _) => what_comes_next(run, run.elapsed(now))
    (:pour_out | :overdue, _) if run.bath() == :presoak => "Drain the tank."
    (:pour_out | :overdue, some(label)) => "Drain the tank back into {label}."
    (:pour_out | :overdue, none) => "Drain the tank. The {run.bath().liquid} isn't kept."
    (:finished, _) => "It's in the log."
    (:abandoned, _) => "It's in the log, and counts against any bottle that was poured."
  }
}

fn what_comes_next(run: Run, elapsed: Int) -> Text {
  spell = spells(run).first_where(spell => elapsed < spell.until)
    else return "Pour out in {times.show_left(run.drains_at(run.step()) - elapsed)}."

  if elapsed < spell.from { return "Agitate in {times.show_left(spell.from - elapsed)}." }
  "Keep going for {times.show_left(spell.until - elapsed)}."
}

// What's written on the big key.
pub table answer(call: Call) -> Str {
  :pour_in                => "Pouring now"
  :agitate or :rest       => "Wait for the call"
  :pour_out or :overdue   => "Tank is empty"
  :finished or :abandoned => "Next roll"
}

spec fn clock_face(seconds: Int) -> Str { "{seconds / 60}:{(seconds % 60).zero_pad(2)}" }

// The time left in the bath, or after a plus sign, how far it has run over.
pub fn countdown(run: Run, now: Moment) -> Text {
  claim never panics
  spec seconds = (time_left(run, now) + 999).floor_div(1000)
  claim result == if seconds >= 0 { clock_face(seconds) } else { "+{clock_face(-seconds)}" }

  left = run.time_for(run.step()) - run.elapsed(now)
  if left <= -1000 { "+{times.show_passed(-left)}" } else { times.show_left(max(left, 0)) }
}

// A reading that has the same table time as the one before changes no bath's time, and no countdown
// or call, then or later. `Run.apply` explains the second condition.
pub proof fn same_pace_changes_no_time(
  run: Run,
  temperature: Temperature,
  now: Moment,
  later: Moment,
) {
  spec rows = run.plan.recipe.time_table

  require rows.look_up(temperature).time == rows.look_up(run.development.latest.temperature).time
  require run.development.latest.at < run.development.ends_at()

  spec after = run.after(:read(temperature), now)
  claim every step in run.steps() { after.time_for(step) == run.time_for(step) }
  claim countdown(after, later) == countdown(run, later)
  claim call_at(after, later) == call_at(run, later)
}

// How long the figures stay as they are. Agitations count seconds from the pour, and the countdown
// counts them from the end, so the two may tick at different moments.
pub fn until_next_second(run: Run, now: Moment) -> Duration {
  // Wherever the clock has got to, it's read at least once a second, and only at those two ticks.
  claim 1ms <= result <= 1s
  claim if run.phase is :soaking(since) {
    wakes_at = (now - since).ms() + result.ms()
    wakes_at % 1000 == 0 or (wakes_at - run.time_for(run.step())) % 1000 == 0
  }

  // The elapsed time won't do, since it stands still while the clock is before the pour.
  since_pour = if run.phase is :soaking(since) { (now - since).ms() } else { 0 }
  since_end = since_pour - run.time_for(run.step())
  1s - max(since_pour.floor_mod(1000), since_end.floor_mod(1000)) * 1ms
}
