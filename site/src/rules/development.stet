// How development accumulates as the temperature drifts.
//
// Each thermometer reading begins a leg. If the table asks for eight minutes at a leg's
// temperature, each minute of that leg does an eighth of the work. The film is done when the legs
// add up to the whole.
import json { Json }
import ./temperature { Temperature }
import ./time_table { Fit, TimeTable }
import ./times { BathTime, Elapsed }
import ./wear { Wear, lengthen }

// Progress is counted in billionths of a full development.
pub const complete = 1_000_000_000

// `full_time` is how long the whole development would take at this temperature.
pub data Reading is Json { at: Elapsed, temperature: Temperature, full_time: BathTime, fit: Fit }

// The progress by a time, had this reading's temperature held ever since the pour.
fn Reading.steady_progress(self, time: Elapsed) -> Int { time * complete / @full_time }

// The progress that this reading's temperature makes up to a time, if nothing replaces it. Both
// ends are rounded as counted from the pour, so that splitting a leg in two loses nothing.
pub fn Reading.progress_by(self, time: Elapsed) -> Int {
  max(@steady_progress(time) - @steady_progress(@at), 0)
}

// A reading that another has replaced.
pub data Leg is Json { reading: Reading, until: Elapsed }

fn Leg.progress_by(self, time: Elapsed) -> Int { @reading.progress_by(min(time, @until)) }

pub type Development {
  pub readonly time_table: TimeTable,
  pub readonly wear: Wear,
  pub readonly past: List<Leg>,
  pub readonly latest: Reading,
}
  claim every leg in @past { leg.until <= @latest.at }
  // The legs run end to end from the pour, so no moment is left out or counted twice.
  claim every index, leg in @past {
    start = if index == 0 { 0 } else { @past[index - 1].until }
    leg.reading.at == start and start < leg.until
  }
  claim @latest.at == (@past.last()?.until else 0)
  // Every reading that the film has felt has the table's time and the table's flag.
  claim follows_table(@latest, @time_table, @wear)
  claim every leg in @past { follows_table(leg.reading, @time_table, @wear) }

pub Development is Json

fn follows_table(reading: Reading, time_table: TimeTable, wear: Wear) -> Bool {
  found = time_table.look_up(reading.temperature)
  reading.fit == found.fit and reading.full_time == lengthen(found.time, wear)
}

fn take_reading(
  time_table: TimeTable,
  wear: Wear,
  temperature: Temperature,
  at: Elapsed,
) -> Reading {
  found = time_table.look_up(temperature)
  Reading { at, temperature, full_time: lengthen(found.time, wear), fit: found.fit }
}

pub fn Development.new(time_table: TimeTable, wear: Wear, temperature: Temperature) -> Development {
  claim result.time_table == time_table and result.wear == wear
  claim result.past.is_empty() and result.latest.temperature == temperature

  // If the temperature holds, it takes the table's time and the bottle's wear.
  claim result.ends_at() == lengthen(time_table.look_up(temperature).time, wear)

  Development { time_table, wear, past: [], latest: take_reading(time_table, wear, temperature, 0) }
}

// The part of its full time for which a reading has held.
spec fn share(reading: Reading, until: Int) -> Int {
  if until <= reading.at { return 0 }
  complete * until / reading.full_time - complete * reading.at / reading.full_time
}

// That's less than a billionth away from the exact fraction.
pub proof fn share_is_exact_enough(reading: Reading, until: Elapsed) {
  spec exact = max(until - reading.at, 0) * complete
  claim (share(reading, until) * reading.full_time - exact).abs() < reading.full_time
}

// No development takes under a second, so however many legs there are, their sum fits an Int.
proof fn progress_is_bounded(development: Development, time: Elapsed, count: Size) {
  require count <= development.past.size

  spec legs = development.past[..count]
  claim 0 <= legs.sum(leg => leg.progress_by(time)) <= (legs.last()?.until else 0) * complete / 1000

  if count > 0 { progress_is_bounded(development, time, count - 1) }
}

spec fn Development.shares_by(self, time: Int) -> Int {
  @past.sum(leg => share(leg.reading, min(time, leg.until))) + share(@latest, time)
}

// How much is done at a time. Past the latest reading, that's a forecast.
pub fn Development.progress_at(self, time: Elapsed) -> Int {
  claim result == @shares_by(time)

  proof progress_is_bounded(self, time, @past.size)
  @past.sum(leg => leg.progress_by(time)) + @latest.progress_by(time)
}

// When the film will be done, if the temperature holds. Like the progress, it's rounded as counted
// from the pour.
pub fn Development.ends_at(self) -> Int {
  claim result >= @latest.at
  claim @shares_by(result) >= complete
  claim every time in @latest.at..result { @shares_by(time) < complete }

  // The sum below would give the same answer. This keeps its rounding out of the proofs about a
  // bath's time before its pour, which otherwise pass on some searches and not on others.
  if @past.is_empty() { return @latest.full_time }

  to_come = max(complete - @progress_at(@latest.at), 0)
  ((@latest.steady_progress(@latest.at) + to_come) * @latest.full_time).ceil_div(complete)
}

// The countdown ends at the very millisecond at which the legs add up to a full development.
pub proof fn ends_when_complete(development: Development, time: Elapsed) {
  require time >= development.latest.at
  claim (time >= development.ends_at()) == (development.progress_at(time) >= complete)
}

// The new temperature holds from now, and the one that it replaces is kept with the time that it
// held. One that held for no time is dropped. A reading never counts from before the last.
pub spec fn has_taken_reading(
  before: Development,
  after: Development,
  temperature: Temperature,
  now: Elapsed,
) -> Bool {
  has_kept_history = if now > before.latest.at {
    after.latest.at == now
      and after.past == before.past + [Leg { reading: before.latest, until: now }]
  } else {
    after.latest.at == before.latest.at and after.past == before.past
  }

  has_kept_history
    and after.latest.temperature == temperature
    and after.time_table == before.time_table
    and after.wear == before.wear
}

// No reading has been dropped or changed. The flag is read from them, so it can't have been
// lowered.
pub spec fn keeps_readings(before: Development, after: Development) -> Bool {
  keeps_latest = (after.past.get(before.past.size)?.reading else after.latest) == before.latest
  keeps_latest and every index, leg in before.past { after.past.get(index) == leg }
}

// Takes a thermometer reading.
pub fn Development.read(edit self, temperature: Temperature, now: Elapsed) {
  // What had been done at each moment up to now stays as it was.
  claim every time: Elapsed {
    if time <= now { @progress_at(time) == (old self).progress_at(time) }
  }

  // From here on, the new temperature sets the pace.
  claim @latest.temperature == temperature and @latest.at == max(now, old @latest.at)
  claim every time: Elapsed {
    if time >= @latest.at {
      @progress_at(time) - @progress_at(@latest.at) == share(@latest, time)
    }
  }

  claim @time_table == old @time_table and @wear == old @wear
  claim has_taken_reading(old self, self, temperature, now)

  // A reading that leaves the pace as it was moves neither the progress, at any time, nor the end.
  claim if @latest.full_time == old @latest.full_time {
    every time: Elapsed { @progress_at(time) == (old self).progress_at(time) }
  }

  claim if @latest.full_time == old @latest.full_time and now <= (old self).ends_at() {
    @ends_at() == (old self).ends_at()
  }

  // A film that wasn't done yet still isn't.
  claim if now < (old self).ends_at() { now < @ends_at() }

  // A reading outside the table raises the flag. Once it has held for any time, none can lower it.
  claim if not @time_table.covers(temperature) { @has_left_table() }
  claim if (old self).has_left_table() and now > old @latest.at { @has_left_table() }
  claim every leg in old @past {
    @time_table.covers(leg.reading.temperature) or @has_left_table()
  }

  spec before = self
  at = max(now, @latest.at)
  if at > @latest.at { @past.push(Leg { reading: @latest, until: at }) }
  @latest = take_reading(@time_table, @wear, temperature, at)

  // `ends_at` starts from the progress at the latest reading, which the new leg leaves as it was.
  prove @shares_by(at) == before.shares_by(at)

  // To see that the end stays put, the prover needs the same progress at every Int. The claim above
  // covers only an Elapsed, and `ends_at` makes its promises about any time.
  prove if @latest.full_time == before.latest.full_time {
    every time: Int { @shares_by(time) == before.shares_by(time) }
  }
}

// Oldest first.
pub fn Development.readings(self) -> List<Reading> {
  claim result.size == @past.size + 1 and result.last() == @latest
  claim every index, leg in @past { result.get(index) == leg.reading }

  @past.map(leg => leg.reading) + [@latest]
}

pub fn Development.has_left_table(self) -> Bool {
  // It's flagged just when some part of the time came from a temperature that she has no time for.
  spec was_outside = any leg in @past { not @time_table.covers(leg.reading.temperature) }
  claim result == (was_outside or not @time_table.covers(@latest.temperature))

  @readings().any(reading => reading.fit != :inside)
}
