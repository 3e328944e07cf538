// Noticing that the device's clock has been set back while a bath is in the tank.
import ./run { Run }

const least_step = 5s

// The two clocks are read a moment apart, and a browser rounds each, so a step of just five seconds
// can measure a little less.
const slack = 50ms

// `wall` is the device's clock, even in a rehearsal. `steady` is one that can't be set, but that
// may stop while the device sleeps.
pub data Glance { wall: Moment, steady: MonotonicTime }

// A bath is known by the moment that it was `poured`.
pub type Watch { last: Glance, poured: Moment? = none, pub readonly is_flagged: Bool = false }

pub fn Watch.new(now: Glance) -> Watch {
  claim not result.is_flagged and result.poured is none

  Watch { last: now }
}

// How many microseconds the device's clock is short of where the steady one says it should be.
spec fn time_lost(before: Glance, after: Glance) -> Int {
  before.wall.micros() + max((after.steady - before.steady).micros(), 0) - after.wall.micros()
}

// Whether the clock is five seconds or more before the bath's pour, or before its latest reading.
// Only the developer has readings.
spec fn is_before_record(run: Run, now: Moment) -> Bool {
  :soaking(since) = run.phase else return false
  pour = since.micros()
  reading = pour + run.development.latest.at * 1000
  now.micros() + 5_000_000 <= pour
    or (run.steps()[run.spent.size].bath == :develop and now.micros() + 5_000_000 <= reading)
}

// A rehearsal's record is on a faster clock, so it says nothing about the device's.
pub fn Watch.look(edit self, current: Run?, is_rehearsal: Bool, now: Glance) {
  claim never panics
  claim @last == now
  claim if current?.phase is some(:soaking(since)) { @poured == since } else { @poured is none }

  // The flag goes up for a step back under this bath, or a clock that's before its record. It then
  // stays for as long as the bath does.
  spec is_same_bath = current?.phase is some(:soaking(since)) and old @poured == since
  spec is_early = not is_rehearsal and current is some(run) and is_before_record(run, now.wall)
  spec lost = time_lost(old @last, now)
  claim if is_early or (is_same_bath and (old @is_flagged or lost >= 5_000_000)) { @is_flagged }

  // Nothing else raises it, such as a clock that runs on or jumps forward, or the last bath's flag.
  claim if @is_flagged {
    is_early or (is_same_bath and (old @is_flagged or lost >= 4_950_000))
  }

  if current is some(run) and run.phase is :soaking(since) {
    has_lost_time = @poured == since and (@is_flagged or has_stepped_back(@last, now))
    is_flagged = has_lost_time or (not is_rehearsal and is_behind(run, since, now.wall))
    self = Watch { last: now, poured: since, is_flagged }
  } else {
    self = Watch(now)
  }
}

// The time between two glances would hide as much of a step, if it weren't allowed for.
fn has_stepped_back(before: Glance, after: Glance) -> Bool {
  max(after.steady - before.steady, 0s) - (after.wall - before.wall) >= least_step - slack
}

// This catches a clock that was set back while the page was closed.
fn is_behind(run: Run, poured: Moment, now: Moment) -> Bool {
  latest_at = if run.bath() == :develop { run.development.latest.at } else { 0 }
  poured - now + latest_at * 1ms >= least_step
}
