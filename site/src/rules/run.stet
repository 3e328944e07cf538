// One tankful of film, on its way through the baths that its table listed.
import json { Json }
import ./bath { Bath }
import ./bath_list { Step }
import ./development { Development, has_taken_reading, keeps_readings }
import ./recipe { Recipe }
import ./shelf { BottleId, Milliliters }
import ./temperature { Temperature }
import ./times { Elapsed, thirty_days }
import ./wear { Wear, lengthen }

// Pouring out is called this many milliseconds early, so that the tank is empty on time.
const drain_time = 10_000

pub type RollCount = Int where 1 <= it <= 99, "Enter a number from 1 to 99."

// The bottle that a bath comes from. The pour settles its wear, and the run's end its label.
pub data Source is Json { bath: Bath, bottle: BottleId, label: Text, wear: Wear }

// All that's set out as a run begins. Editing a table later doesn't change it, but its sources
// follow their bottles, and a bath can be given another until it's poured.
pub data Plan is Json {
  recipe: Recipe,
  rolls: RollCount,
  volume: Milliliters,
  sources: List<Source>,
}

pub fn Plan.source(self, bath: Bath) -> Source? {
  @sources.first_where(source => source.bath == bath)
}

pub fn Plan.wear(self, bath: Bath) -> Wear { @source(bath)?.wear else 0 }

// Those two are all that editing a bottle can change in a plan.
pub fn Plan.without_labels_or_wear(self) -> Plan {
  Plan { ..self, sources: @sources.map(source => Source { ..source, label: "", wear: 0 }) }
}

// The same table, rolls and bottles, however those bottles have been edited.
pub spec fn is_same_plan(one: Plan, other: Plan) -> Bool {
  other == Plan { ..one, sources: other.sources }
    and other.sources.size == one.sources.size
    and every place, source in one.sources {
      other.sources[place].bath == source.bath and other.sources[place].bottle == source.bottle
    }
}

pub type Phase = waiting | soaking(since: Moment) | ended
pub Phase is Json

pub type Command = press | cut_short | abandon | read(Temperature)

// `spent` has the time that the film spent in each bath that has been drained.
pub type Run {
  pub readonly plan: Plan,
  pub readonly began: Moment,
  pub readonly development: Development,
  pub readonly spent: List<Elapsed> = [],
  pub readonly phase: Phase = :waiting,
  pub readonly is_abandoned: Bool = false,
}
  claim @spent.size <= @plan.recipe.baths.steps.size
  // Unless it's abandoned, a run ends just when the last bath has been drained.
  claim (@phase == :ended) == (@is_abandoned or @spent.size == @plan.recipe.baths.steps.size)
  // The film is developed by the plan's table, with the wear of the plan's developer.
  claim @development.time_table == @plan.recipe.time_table
  claim @development.wear == @plan.wear(:develop)
  // Until the developer is poured, there's only a starting temperature, and nothing has developed.
  claim @development.past.is_empty()
    or @spent.size + (if @phase is :soaking(_) { 1 } else { 0 })
      > @plan.recipe.baths.develop_place()
  // Every change to it goes through these three, and so is held to their claims.
  claim every method except [apply, change_source, rename_and_retime] {
    @development == old @development
  }
  // The film has met whatever was poured, so that bath keeps its bottle and its wear. Only its
  // label can be corrected.
  claim every method {
    every bath: Bath {
      if (old self).has_poured(bath) {
        @plan.source(bath)?.bottle == (old @plan).source(bath)?.bottle
          and @plan.wear(bath) == (old @plan).wear(bath)
      }
    }
  }
  claim every method except [rename_and_retime] {
    every bath: Bath {
      if (old self).has_poured(bath) { @plan.source(bath) == (old @plan).source(bath) }
    }
  }

pub Run is Json

pub fn Run.new(plan: Plan, temperature: Temperature, began: Moment) -> Run {
  claim result.pours() == 0 and result.phase == :waiting
  claim result.plan == plan and result.began == began
  claim result.development.past.is_empty() and result.development.latest.temperature == temperature

  Run { plan, began, development: undeveloped(plan, temperature) }
}

fn undeveloped(plan: Plan, temperature: Temperature) -> Development {
  Development(plan.recipe.time_table, plan.wear(:develop), temperature)
}

pub fn Run.steps(self) -> [Step] { @plan.recipe.baths.steps }

// How many baths have gone into the tank.
pub fn Run.pours(self) -> Int {
  @spent.size + if @phase is :soaking(_) { 1 } else { 0 }
}

fn Run.has_poured(self, bath: Bath) -> Bool {
  any place in 0..@pours() { @steps()[place].bath == bath }
}

// Whether this is a chemical that the run has yet to pour.
pub fn Run.awaits(self, bath: Bath) -> Bool {
  spec is_to_come = any place in @pours()..@steps().size { @steps()[place].bath == bath }
  claim result == (@phase != :ended and not bath.is_water() and is_to_come)

  @phase != :ended
    and not bath.is_water()
    and @plan.recipe.baths.has(bath)
    and not @has_poured(bath)
}

// How many rolls this run has put through a bottle.
pub fn Run.rolls_through(self, bottle: BottleId) -> Size {
  is_used = @plan.sources.any(source => source.bottle == bottle and @has_poured(source.bath))
  if is_used { @plan.rolls } else { 0 }
}

// The bath that's in the tank, or is next to go in.
pub fn Run.step(self) -> Step {
  // It's the first on the list that hasn't been drained, so none is skipped or called twice.
  claim if @phase != :ended { @plan.recipe.baths.steps.get(@spent.size) == result }

  @steps()[min(@spent.size, @steps().size - 1)]
}

pub fn Run.bath(self) -> Bath { @step().bath }

pub fn Run.elapsed(self, now: Moment) -> Elapsed {
  claim if @phase is :soaking(since) {
    result == (now - since).ms().clamp(0, 30 * 24 * 60 * 60 * 1000)
  } else {
    result == 0
  }

  if @phase is :soaking(since) { times.between(since, now) } else { 0 }
}

// The time that the film spent in the developer, once that has been drained.
pub fn Run.developed(self) -> Elapsed? {
  claim every place, step in @steps() { step.bath != :develop or result == @spent.get(place) }

  @spent.get(@plan.recipe.baths.develop_place())
}

// The clock that development goes by. It stands still in every other bath, and between baths.
pub fn Run.developing_time(self, now: Moment) -> Elapsed {
  claim if not @has_poured(:develop) { result == 0 }
  claim if @phase is :soaking(_) and @bath() == :develop { result == @elapsed(now) }
  claim if @developed() is some(time) { result == time }

  @developed() else if @bath() == :develop { @elapsed(now) } else { 0 }
}

// However long the film lies in another bath, or in none, it develops no further.
pub proof fn only_the_developer_develops(run: Run, now: Moment, later: Moment) {
  spec done = run.development.progress_at(run.developing_time(now))
  claim if run.phase is not :soaking(_) or run.bath() != :develop {
    run.development.progress_at(run.developing_time(later)) == done
  }

  // Whatever came before it, the developer starts from nothing, and has its whole time to come.
  claim if not run.has_poured(:develop) {
    fresh = run.plan.recipe.time_table.look_up(run.development.latest.temperature).time
    done == 0 and run.development.ends_at() == lengthen(fresh, run.plan.wear(:develop))
  }
}

// How long a bath should last, in milliseconds.
pub fn Run.time_for(self, step: Step) -> Int {
  // Each chemical is lengthened by its own bottle, and only the developer feels a drift.
  claim if step.bath == :develop { result == @development.ends_at() }
  claim if step.bath != :develop or @development.past.is_empty() {
    fresh = @plan.recipe.fresh_time(step, @development.latest.temperature)
    result == lengthen(fresh, if step.bath.is_water() { 0 } else { @plan.wear(step.bath) })
  }

  fresh = step.time else return @development.ends_at()
  if step.bath.is_water() { fresh * 1000 } else { lengthen(fresh, @plan.wear(step.bath)) }
}

// When to begin pouring out. Even a very short bath gets half of its time first.
pub fn Run.drains_at(self, step: Step) -> Int {
  time = @time_for(step)
  if step.bath == :wash { time } else { time - min(drain_time, time / 2) }
}

// The key is locked while a bath works, so that a stray elbow can't end it.
pub fn Run.is_locked(self, now: Moment) -> Bool {
  // It never keeps the film in a bath past its time, or her from pouring the next.
  spec left = @time_for(@step()) - @elapsed(now)
  claim if @phase is not :soaking(_) or left <= 0 { not result }

  // No press can cost a bath more than ten seconds or half of its time, or a wash any at all.
  claim if @phase is :soaking(_) and left > 0 {
    result == (left > 10_000 or left > @elapsed(now) or @bath() == :wash)
  }

  @phase is :soaking(_) and @elapsed(now) < @drains_at(@step())
}

// Whether there's any development still to come for a reading to change.
pub fn Run.takes_readings(self, now: Moment) -> Bool {
  // However long a presoak lasts, it never uses up the developer's time.
  spec is_developing = @bath() == :develop and @elapsed(now) < @development.ends_at()
  claim result == (@phase != :ended and (not @has_poured(:develop) or is_developing))

  @phase != :ended and @developed() is none and @developing_time(now) < @development.ends_at()
}

// The time from which a reading counts. If the device's clock has been set back past the latest
// one, there's no telling how long that held, so it gets a millisecond, which keeps it in the log.
pub fn Run.reading_time(self, now: Moment) -> Elapsed {
  claim if @bath() == :develop {
    @elapsed(now) <= result <= max(@elapsed(now), @development.latest.at + 1)
  }

  claim if @phase == :waiting or not @has_poured(:develop) { result == 0 }

  if @bath() != :develop { return 0 }
  latest_at = @development.latest.at
  is_set_back = @phase is :soaking(since) and (now - since).ms() < latest_at
  if is_set_back { min(latest_at + 1, thirty_days) } else { @elapsed(now) }
}

// For other modules' claims, which then get all that `apply` promises.
pub spec fn Run.after(self, command: Command, now: Moment) -> Run {
  var run = self
  run.apply(command, now)
  run
}

// The bath that was in the tank has been logged, with the time from its pour until now.
spec fn has_logged_bath(before: Run, after: Run, now: Moment) -> Bool {
  after.spent == before.spent + [before.elapsed(now)]
}

pub fn Run.apply(edit self, command: Command, now: Moment) {
  // Only a press that answers the call for a bath pours one, and nothing takes a pour back.
  claim @pours() == old @pours() + if command == :press and old @phase == :waiting { 1 } else { 0 }
  claim @plan == old @plan and @began == old @began
  claim if command == :press and (old self).is_locked(now) { identical(self, old self) }

  // A bath's clock starts at the press that pours it.
  claim if command == :press and old @phase == :waiting {
    @phase == :soaking(now) and @spent == old @spent
  }

  // The unlocked key drains the bath, as cutting it short does, and then the next one is called.
  spec was_soaking = old @phase is :soaking(_)
  spec ends_bath = command == :cut_short or (command == :press and not (old self).is_locked(now))
  claim if was_soaking and ends_bath {
    has_logged_bath(old self, self, now)
      and @phase == if @spent.size == @steps().size { Phase.ended } else { Phase.waiting }
  }

  claim if command == :cut_short and not was_soaking { identical(self, old self) }

  // Abandoning ends a run, nothing else marks it as abandoned, and a run that has ended is final.
  claim if command == :abandon { @phase == :ended }
  claim if command == :abandon {
    if was_soaking { has_logged_bath(old self, self, now) } else { @spent == old @spent }
  }

  claim @is_abandoned == (old @is_abandoned or (command == :abandon and old @phase != :ended))
  claim if old @phase == :ended { identical(self, old self) }

  // A reading is taken whenever there's development still to come, and counts from that moment.
  // Nothing else touches the development, and a reading touches nothing else.
  claim if command is :read(temperature) and (old self).takes_readings(now) {
    has_taken_reading(old @development, @development, temperature, (old self).reading_time(now))
  } else {
    @development == old @development
  }

  claim if command is :read(_) { @phase == old @phase and @spent == old @spent }

  // Until the developer is poured, a reading leaves no trace of the one before it.
  claim if command is :read(temperature) and @phase != :ended and not @has_poured(:develop) {
    @development.past.is_empty()
      and @development.latest.temperature == temperature
      and @development.has_left_table() == not @plan.recipe.time_table.covers(temperature)
  }

  // From then on, wherever the clock has got to, the log keeps every temperature that the film has
  // had, and so keeps its flag. Only a second reading in the same millisecond is a correction.
  spec latest_at = old @development.latest.at
  spec is_correction = old @phase is :soaking(since) and (now - since).ms() == latest_at
  claim if (old self).has_poured(:develop) and not is_correction and latest_at < thirty_days {
    keeps_readings(old @development, @development)
  }

  // However warm it is, a reading never says that the film should already have come out.
  claim if command is :read(_) { @takes_readings(now) == (old self).takes_readings(now) }

  // A reading that has the same table time as the one before leaves the end where it was. The
  // exception takes a clock that's set back, and a reading that's already at the very end.
  spec rows = old @plan.recipe.time_table
  spec pace = rows.look_up(old @development.latest.temperature).time
  claim if command is :read(temperature) and rows.look_up(temperature).time == pace {
    @development.ends_at() == (old @development).ends_at()
      or (old @development).ends_at() == latest_at
  }

  // No command changes the development that has already happened.
  claim every time: Elapsed {
    if time <= (old self).developing_time(now) {
      @development.progress_at(time) == (old @development).progress_at(time)
    }
  }

  match (command, @phase) {
    (_, :ended) | (:cut_short, :waiting) => {}
    (:press, :waiting) => @phase = :soaking(now)
    (:press, :soaking(_)) => if not @is_locked(now) { @drain(now) }
    (:cut_short, :soaking(_)) => @drain(now)
    (:abandon, _) => @abandon(now)
    (:read(temperature), _) => if @takes_readings(now) {
      @development.read(temperature, @reading_time(now))
    }
  }
}

// A developer that's retimed keeps its readings, though not their times. Any other is untouched.
spec fn has_same_readings(before: Development, after: Development, is_retimed: Bool) -> Bool {
  if not is_retimed { return after == before }
  after.past == before.past and after.latest.temperature == before.latest.temperature
}

// The run is where it was, with the same clock, and only this bath's bottle and time may differ.
pub spec fn changes_only(before: Run, after: Run, bath: Bath) -> Bool {
  is_at_same_step = after.phase == before.phase and after.spent == before.spent
  keeps_other_bottles = every other: Bath {
    other == bath or after.plan.source(other) == before.plan.source(other)
  }

  keeps_other_times = every step in before.steps() {
    step.bath == bath or after.time_for(step) == before.time_for(step)
  }

  is_at_same_step
    and has_same_readings(before.development, after.development, bath == :develop)
    and keeps_other_bottles
    and keeps_other_times
    and after.began == before.began
    and after.plan == Plan { ..before.plan, sources: after.plan.sources }
}

// With no source, the bath is mixed for one use.
pub fn Run.change_source(edit self, bath: Bath, source: Source?) {
  require @awaits(bath) and (source?.bath else bath) == bath
  claim @plan.source(bath) == source
  claim every kept in @plan.sources {
    if kept.bath == bath { kept == source } else { (old @plan.sources).has(kept) }
  }

  claim every step in @steps() {
    fresh = @plan.recipe.fresh_time(step, @development.latest.temperature) * 1000
    step.bath != bath or @time_for(step) * 100 == fresh * (100 + (source?.wear else 0))
  }

  claim changes_only(old self, self, bath)
  claim every id: BottleId { @rolls_through(id) == (old self).rolls_through(id) }

  @plan.sources.retain(other => other.bath != bath)
  if source is some(chosen) { @plan.sources.push(chosen) }
  retime_developer(edit @development, @plan)
}

// The run is where it was, with the same clock, readings and bottles. Only the bottles' labels may
// differ, and the times of baths that are still to be poured.
pub spec fn is_only_renamed_or_retimed(before: Run, after: Run) -> Bool {
  keeps_poured_times = every step in before.steps() {
    before.awaits(step.bath) or after.time_for(step) == before.time_for(step)
  }

  keeps_poured_times
    and has_same_readings(before.development, after.development, before.awaits(:develop))
    and is_same_plan(before.plan, after.plan)
    and after == Run { ..before, plan: after.plan, development: after.development }
}

// Takes the run's own sources again, as they stand after an edit to their bottles.
pub fn Run.rename_and_retime(edit self, sources: [Source]) {
  proved require @phase != :ended and is_same_plan(@plan, Plan { ..@plan, sources })
  proved require every place, was in @plan.sources {
    @awaits(was.bath) or sources[place].wear == was.wear
  }

  claim @plan.sources == sources and is_only_renamed_or_retimed(old self, self)
  claim every id: BottleId { @rolls_through(id) == (old self).rolls_through(id) }

  @plan.sources = sources
  retime_developer(edit @development, @plan)
}

// A developer's wear can change only before its pour, so starting it over loses nothing.
fn retime_developer(edit development: Development, plan: Plan) {
  if development.wear != plan.wear(:develop) {
    development = undeveloped(plan, development.latest.temperature)
  }
}

fn Run.drain(edit self, now: Moment) {
  require @phase is :soaking(_)

  is_last = @spent.size + 1 == @steps().size
  @spent.push(@elapsed(now))
  @phase = if is_last { :ended } else { :waiting }
}

fn Run.abandon(edit self, now: Moment) {
  if @phase is :soaking(_) { @drain(now) }
  @phase = :ended
  @is_abandoned = true
}
