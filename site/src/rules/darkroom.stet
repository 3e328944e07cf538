// Everything that the page remembers.
//
// A bottle has no counter to bump, and so none to bump twice or to forget. Its rolls are added up
// from the log, which a run is in from its first call.
import json { Json }
import ./bath { Bath }
import ./development { has_taken_reading }
import ./run { Command, Plan, Run, Source, changes_only, is_only_renamed_or_retimed, is_same_plan }
import ./setup { Setup }
import ./shelf {
  Bottle, BottleId, Handover, Shelf, gains_fresh_batch, keeps_choices, keeps_details, keeps_ids,
  strands_no_bottle,
}
import ./temperature { Temperature }
import ./wear { Wear }

// `is_busy` says that the last run is still on the timer. `notes` goes by a run's place in `runs`.
pub type Darkroom {
  pub setup: Setup,
  pub notes: Map<Size, Text> = Map(),
  pub readonly shelf: Shelf = Shelf(),
  pub readonly runs: List<Run> = [],
  is_busy: Bool = false,
}
  claim if @is_busy { @runs.size > 0 }
  // Every other run got wet, and is over.
  claim every index, run in @runs {
    (@is_busy and index == @runs.size - 1) or (run.phase == :ended and run.pours() > 0)
  }
  // The log names only bottles of the right chemical, so a new bottle inherits no rolls.
  claim every run in @runs {
    every source in run.plan.sources { @shelf.bottles.get(source.bottle)?.bath == source.bath }
  }
  claim every method {
    every id in (old @shelf.bottles.size)..@shelf.bottles.size { rolls_through(@runs, id) == 0 }
  }
  // An id goes on meaning the same bottle, and a run changes nothing on the shelf.
  claim every method { keeps_ids(old @shelf.bottles, @shelf.bottles) }
  claim every method except [edit_bottle] { keeps_details(old @shelf.bottles, @shelf.bottles) }
  claim every method except [add_bottle, edit_bottle, choose_bottle, retire_bottle] {
    identical(@shelf, old @shelf)
  }
  // A roll counts against the bottle that she chose, until she chooses another or retires it.
  claim every method except [choose_bottle, retire_bottle] {
    every bath, id in old @shelf.chosen { @shelf.chosen.get(bath) == id }
  }
  claim every method except [choose_bottle] { keeps_choices(old @shelf, @shelf) }
  claim every method except [choose_bottle] { strands_no_bottle(old @shelf, @shelf) }
  // Nothing takes a roll off a bottle, and only a command to the run on the timer can add one.
  claim every method {
    every id: BottleId { rolls_through(@runs, id) >= rolls_through(old @runs, id) }
  }
  claim every method except [apply] {
    every id: BottleId { rolls_through(@runs, id) == rolls_through(old @runs, id) }
  }
  // A run that has left the timer stays in the log, in its place and as it was.
  claim every method {
    kept = count_put_away(old @runs, old @is_busy)
    count_put_away(@runs, @is_busy) >= kept
      and every index in 0..kept { @runs[index] == (old @runs)[index] }
  }
  // Nothing puts the run on the timer out of step with its bottles. It isn't claimed of every
  // darkroom, since one that an earlier page saved out of step would then be refused.
  claim every method {
    if is_in_step(old @runs, old @shelf.bottles) { is_in_step(@runs, @shelf.bottles) }
  }
  // Any other work on the shelf than choosing or editing a bottle leaves the runs alone.
  claim every method except [
    begin,
    apply,
    take_reading,
    put_away,
    choose_bottle,
    edit_bottle,
    follow_shelf,
  ] { @runs == old @runs and @is_busy == old @is_busy }

pub Darkroom is Json { is_saved = true }

pub fn Darkroom.new(setup: Setup) -> Darkroom { Darkroom { setup } }

spec fn count_put_away(runs: [Run], is_busy: Bool) -> Int {
  runs.size - if is_busy { 1 } else { 0 }
}

fn rolls_through(runs: [Run], id: BottleId) -> Int {
  claim result == rolls_met(runs, id)

  runs.sum(run => run.rolls_through(id))
}

spec fn has_drained(run: Run, bath: Bath) -> Bool {
  any place in 0..run.spent.size { run.steps()[place].bath == bath }
}

// Whether a bath from this bottle has been drained from the tank, or is in it now.
spec fn has_met(run: Run, id: BottleId) -> Bool {
  any source in run.plan.sources {
    is_in_tank = run.phase is :soaking(_) and source.bath == run.bath()
    source.bottle == id and (is_in_tank or has_drained(run, source.bath))
  }
}

// The rolls of each run that met a bottle, however that run ended.
spec fn rolls_met(runs: [Run], id: BottleId) -> Int {
  runs.sum(run => if has_met(run, id) { Int(run.plan.rolls) } else { 0 })
}

// The percentage that a bottle adds to a time. A bath that's mixed for one use gets none.
// It takes fields, since Darkroom's own claims need it, and can't call its methods.
spec fn percent_added(runs: [Run], bottles: [Bottle], choice: BottleId?) -> Int {
  id = choice else return 0
  bottle = bottles.get(id) else return 0
  min((bottle.earlier_rolls + rolls_met(runs, id)) * bottle.percent_per_roll, 900)
}

// Until a run ends, it names each bottle as the shelf does, and a bath that's still to be poured
// has its bottle's wear as it stands.
spec fn is_in_step(runs: [Run], bottles: [Bottle]) -> Bool {
  run = runs.last() else return true
  run.phase == :ended or every source in run.plan.sources {
    source.label == bottles[source.bottle].label()
      and (not run.awaits(source.bath)
        or source.wear == percent_added(runs, bottles, source.bottle))
  }
}

pub fn Darkroom.rolls_used(self, id: BottleId) -> Int {
  claim result == @shelf.bottles[id].earlier_rolls + rolls_met(@runs, id)

  @shelf.bottles[id].earlier_rolls + rolls_through(@runs, id)
}

pub fn Darkroom.wear_of(self, id: BottleId) -> Wear {
  claim result == percent_added(@runs, @shelf.bottles, id)

  wear.after(@rolls_used(id), @shelf.bottles[id].percent_per_roll)
}

pub fn Darkroom.current(self) -> Run? {
  // A run that hasn't ended is never lost from the timer.
  claim every run in @runs { run.phase == :ended or result == run }

  if @is_busy { @runs.last() } else { none }
}

// The run that would begin now, or none if there's no recipe.
pub fn Darkroom.next_run(self, now: Moment) -> Run? {
  // It has the table, the tank, the rolls and the temperature that she set out.
  claim result?.plan.recipe == @setup.recipes.get(@setup.recipe_id)
  claim if result is some(run) {
    run.plan.rolls == min(@setup.rolls, @setup.tank.reels)
      and run.plan.volume == @setup.tank.volume
      and run.development.latest.temperature == @setup.temperature
      and run.development.past.is_empty()
  }

  claim if result is some(run) {
    run.began == now and run.phase == :waiting and run.pours() == 0
  }

  // It has the bottle that she chose for each chemical that the table lists, and no other.
  claim if result is some(run) {
    every step in run.steps() {
      step.bath.is_water() or run.plan.source(step.bath)?.bottle == @shelf.chosen.get(step.bath)
    }
  }

  claim if result is some(run) {
    every source in run.plan.sources {
      is_listed = any step in run.steps() { step.bath == source.bath }
      is_listed and @shelf.chosen.get(source.bath) == source.bottle
    }
  }

  // Each bath gets her time for it, lengthened by the rolls that its own bottle has done.
  claim if result is some(run) {
    every step in run.steps() {
      fresh = run.plan.recipe.fresh_time(step, @setup.temperature) * 1000
      choice = @shelf.chosen.get(step.bath)
      added = if step.bath.is_water() { 0 } else { percent_added(@runs, @shelf.bottles, choice) }
      run.time_for(step) * 100 == fresh * (100 + added)
    }
  }

  recipe = try @setup.recipe()
  plan = Plan {
    recipe,
    rolls: @setup.rolls_in_tank(),
    volume: @setup.tank.volume,
    sources: recipe.baths.chemicals().filter_map(bath => @source_for(bath)),
  }

  Run(plan, @setup.temperature, now)
}

fn Darkroom.source_for(self, bath: Bath) -> Source? {
  claim result?.bottle == @shelf.chosen.get(bath)
  claim if result is some(source) {
    source.bath == bath and source.wear == percent_added(@runs, @shelf.bottles, source.bottle)
  }

  id = try @shelf.chosen.get(bath)
  Source { bath, bottle: id, label: @shelf.bottles[id].label(), wear: @wear_of(id) }
}

pub fn Darkroom.begin(edit self, now: Moment) {
  claim never panics

  // It begins just the run that was previewed, and never on top of another.
  claim if (old self).current() is none and (old self).next_run(now) is some(run) {
    @current() == run and @runs == old @runs + [run]
  } else {
    identical(self, old self)
  }

  if @is_busy { return }
  @runs.push(@next_run(now) else return)
  @is_busy = true
}

// Which call the timer is showing. A command names the one that it answers, so that a tab or a
// question that's out of date can't answer the next. A run that never got wet gives up its place
// in the log, so it takes the plan to tell it from the one that follows. A bottle that has been
// edited is still the same bottle.
pub type Stage { runs: Size, plan: Plan? = none, pours: Int = 0, drains: Size = 0 }

pub fn Darkroom.stage(self) -> Stage {
  run = @runs.last() else return Stage { runs: 0 }
  Stage {
    runs: @runs.size,
    plan: run.plan.without_labels_or_wear(),
    pours: run.pours(),
    drains: run.spent.size,
  }
}

// However old the darkroom that a tab has drawn, its command counts just when it showed the same
// run, with the same rolls and bottles, at the same step.
pub proof fn answers_only_what_was_shown(drawn: Darkroom, saved: Darkroom) {
  claim if drawn.current() is some(shown) and saved.current() is some(run) {
    is_same_run = drawn.runs.size == saved.runs.size and is_same_plan(shown.plan, run.plan)
    is_same_step = shown.spent.size == run.spent.size
      and (shown.phase is :soaking(_)) == (run.phase is :soaking(_))
    (drawn.stage() == saved.stage()) == (is_same_run and is_same_step)
  }
}

// The rolls that pouring the next bath would put through a bottle for the first time.
spec fn Darkroom.rolls_awaiting(self, id: BottleId) -> Int {
  run = @current() else return 0
  sources = run.plan.sources
  is_next = any source in sources { source.bottle == id and source.bath == run.bath() }
  was_used = any source in sources { source.bottle == id and has_drained(run, source.bath) }
  if run.phase == :waiting and is_next and not was_used { run.plan.rolls } else { 0 }
}

pub fn Darkroom.apply(edit self, command: Command, seen: Stage, now: Moment) {
  // A panic would undo the press, and so leave a pour uncounted.
  claim never panics

  // A pour counts each roll once against the bottle that's poured, and nothing else is counted.
  claim every id: BottleId {
    is_answer = command == :press and seen == (old self).stage()
    added = if is_answer { (old self).rolls_awaiting(id) } else { 0 }
    rolls_through(@runs, id) == rolls_through(old @runs, id) + added
  }

  // A command that answers the call on the timer reaches its run, and any other changes nothing.
  claim if (old self).current() is some(run) and seen == (old self).stage() {
    @current() == run.after(command, now)
  } else {
    identical(self, old self)
  }

  claim @runs.size == old @runs.size and identical(self, Darkroom { ..old self, runs: @runs })

  if @is_busy and seen == @stage() { @runs[@runs.size - 1].apply(command, now) }
}

// A reading answers no call, so it counts even from a tab that's out of date. It's also where the
// next run starts from.
pub fn Darkroom.take_reading(edit self, temperature: Temperature, now: Moment) {
  claim never panics
  claim @setup == Setup { ..old @setup, temperature }
  claim @current() == (old self).current()?.after(:read(temperature), now)
  claim if (old self).current() is some(before) and before.takes_readings(now) {
    time = before.reading_time(now)
    @current() is some(after)
      and has_taken_reading(before.development, after.development, temperature, time)
  }

  @setup.temperature = temperature
  @apply(:read(temperature), @stage(), now)
}

// Clears the timer of a run that has ended. One that never got wet is left out of the log.
pub fn Darkroom.put_away(edit self) {
  claim never panics
  claim if (old self).current() is some(run) and run.phase == :ended {
    kept = old @runs.size - if run.pours() == 0 { 1 } else { 0 }
    @current() is none and @runs == (old @runs)[..kept]
  } else {
    identical(self, old self)
  }

  run = @current() else return
  if run.phase != :ended { return }
  @is_busy = false
  if run.pours() == 0 { _ = @runs.pop() }
}

pub fn Darkroom.is_in_use(self, id: BottleId) -> Bool {
  run = @current() else return false
  run.phase != :ended and run.plan.sources.any(source => source.bottle == id)
}

pub fn Darkroom.add_bottle(edit self, bottle: Bottle) { @shelf.add(bottle) }

pub fn Darkroom.edit_bottle(edit self, id: BottleId, bottle: Bottle) {
  claim every other, kept in old @shelf.bottles { other == id or @shelf.bottles.get(other) == kept }
  claim if @shelf.bottles.get(id) is some(now) {
    now == Bottle { ..bottle, bath: now.bath, batch: now.batch, is_retired: now.is_retired }
  }

  claim is_in_step(@runs, @shelf.bottles) and keeps_runs(old @runs, @runs)
  claim @is_busy == old @is_busy and @stage() == (old self).stage()

  @shelf.edit_bottle(id, bottle)
  @follow_shelf()
}

// No bath has been poured or drained, no poured one retimed, and no run that has ended touched.
spec fn keeps_runs(before: [Run], after: [Run]) -> Bool {
  after.size == before.size and every index, run in before {
    if run.phase == :ended {
      after[index] == run
    } else {
      is_only_renamed_or_retimed(run, after[index])
    }
  }
}

fn Darkroom.follow_shelf(edit self) {
  claim is_in_step(@runs, @shelf.bottles) and keeps_runs(old @runs, @runs)
  claim identical(self, Darkroom { ..old self, runs: @runs })

  run = @current() else return
  if run.phase == :ended { return }
  sources = run.plan.sources.map(source => Source {
    ..source,
    label: @shelf.bottles[source.bottle].label(),
    wear: if run.awaits(source.bath) { @wear_of(source.bottle) } else { source.wear },
  })

  @runs[@runs.size - 1].rename_and_retime(sources)
}

// An earlier page may have saved a run that missed an edit to one of its bottles.
pub fn read_saved(text: Str) -> Darkroom? {
  claim if result is some(room) { is_in_step(room.runs, room.shelf.bottles) }

  var room = try json.try_decode<Darkroom>(text)
  room.follow_shelf()
  room
}

// This bottle, and no other, is named for the bath and will get its rolls, and its wear times it.
spec fn Darkroom.is_source(self, run: Run, bath: Bath, choice: BottleId?) -> Bool {
  is_named = run.plan.source(bath)?.bottle == choice and every source in run.plan.sources {
    source.bath != bath
      or (source.bottle == choice and source.label == @shelf.bottles.get(source.bottle)?.label())
  }

  added = percent_added(@runs, @shelf.bottles, choice)
  is_named and every step in run.steps() {
    fresh = run.plan.recipe.fresh_time(step, run.development.latest.temperature) * 1000
    step.bath != bath or run.time_for(step) * 100 == fresh * (100 + added)
  }
}

// Her choice is for later runs, and for the one on the timer too if it has yet to pour this bath.
pub fn Darkroom.choose_bottle(edit self, bath: Bath, choice: BottleId?) {
  claim never panics
  spec is_offered = choice is not some(id) or (old @shelf).bottles_of(bath).has(id)
  claim if is_offered { @shelf.chosen.get(bath) == choice }
  claim every other: Bath {
    other == bath or @shelf.chosen.get(other) == (old @shelf).chosen.get(other)
  }

  claim if is_offered and (old self).current() is some(before) and before.awaits(bath) {
    @current() is some(after)
      and (old self).is_source(after, bath, choice)
      and changes_only(before, after, bath)
  } else {
    @runs == old @runs
  }

  claim @runs.size == old @runs.size and @is_busy == old @is_busy

  spec before = self
  @shelf.choose(bath, choice)
  if @shelf.chosen.get(bath) == choice and @current()?.awaits(bath) == true {
    source = @source_for(bath)

    // The claims judge the new source by the shelf as it was on entry, which had the same bottles.
    prove (source?.wear else 0) == percent_added(before.runs, before.shelf.bottles, choice)
    prove if source is some(found) { found.label == before.shelf.bottles[found.bottle].label() }
    @runs[@runs.size - 1].change_source(bath, source)

    // The other baths stay in step, since no bottle's count has moved and the same baths are to
    // come. Without these steps, the prover finds that on some searches and not on others.
    prove every id: BottleId { rolls_through(@runs, id) == rolls_through(before.runs, id) }
    prove every other: Bath {
      @runs[@runs.size - 1].awaits(other) == before.runs[@runs.size - 1].awaits(other)
    }
  }
}

// A bottle stays until its run is over, or the run would count against one that it never met.
// It also stays if what she was `told` of its bath is out of date, as another tab can make it.
pub fn Darkroom.retire_bottle(edit self, id: BottleId, mixes_fresh: Bool, told: Handover? = none) {
  spec is_needed = (old self).current() is some(run)
    and run.phase != :ended
    and any source in run.plan.sources { source.bottle == id }
  spec is_refused = is_needed or told != (old @shelf).handover(id, mixes_fresh)
  claim if is_refused { identical(self, old self) }
  claim if not is_refused and id < old @shelf.bottles.size { @shelf.bottles[id].is_retired }
  claim if not is_refused and mixes_fresh and (old @shelf.bottles).get(id) is some(spent) {
    spent.is_retired or gains_fresh_batch(old @shelf.bottles, @shelf.bottles, spent)
  }

  // A bath gets what she was told that it would, or the fresh batch that she asked for, and no
  // other bath changes.
  claim every bath: Bath {
    (before, after) = ((old @shelf).chosen.get(bath), @shelf.chosen.get(bath))
    if not is_refused and told?.bath == bath {
      after == told?.successor
    } else if not is_refused and mixes_fresh and before == id {
      after == old @shelf.bottles.size
    } else {
      after == before
    }
  }

  if @is_in_use(id) or told != @shelf.handover(id, mixes_fresh) { return }
  @shelf.retire(id, mixes_fresh)
}
