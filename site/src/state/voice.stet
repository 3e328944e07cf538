// Makes each call aloud, since her eyes are on the tank.
import storage
import ../rules/calls { Call }
import ./device { Device }
import ./timer

// A bath that has run over is called this many times, this far apart.
const overdue_calls = 6
const overdue_gap = 10s

// The warning about the clock is said only once, so for this long no call may cut it off.
const warning_time = 8s
const warning_tune: List<F64> = [392.0, 294.0, 392.0, 294.0, 392.0, 294.0]

live muting = storage.slot("muted", false)
var has_been_touched = false
var has_warned = false

pub live is_muted: Bool = @muting.value

// A browser keeps a page silent until it's touched, which matters after a reload in mid-roll.
pub live needs_touch = timer.is_running and not @is_muted and not @has_been_touched

live is_audible = @has_been_touched and not @is_muted

// The run's bottles are left out, so that changing one doesn't repeat the call.
live cue = timer.current.map(run => (run.began, run.spent.size, calls.call_at(run, timer.now)))

pub fn toggle() { @muting.set(not @is_muted) }

pub fn notice_touch() { @has_been_touched = Device.allow_sound() }

task announce {
  run while @is_audible
  restart on @cue

  run = timer.current else return
  call = calls.call_at(run, timer.now)
  for _ in 0..(if call == :overdue { overdue_calls } else { 1 }) {
    Device.announce(tune(call), calls.headline(run, timer.now), not say_warning.running)
    await sleep(overdue_gap)
  }
}

// If the flag goes up while the page is silent, the warning waits until it can be heard.
task warn_of_clock {
  restart on timer.is_clock_set_back, @is_audible

  if not timer.is_clock_set_back {
    @has_warned = false
  } else if @is_audible and not @has_warned {
    @has_warned = true
    say_warning()
  }
}

action say_warning() {
  restart if running

  Device.announce(warning_tune, calls.clock_warning, false)
  await sleep(warning_time)
}

// Each call has its own tune, for a device that has no voice.
table tune(call: Call) -> List<F64> {
  :pour_in   => [659.0]
  :agitate   => [523.0, 784.0]
  :rest      => [784.0, 523.0]
  :pour_out  => [880.0, 880.0, 880.0]
  :overdue   => [1175.0, 880.0, 1175.0, 880.0]
  :finished  => [523.0, 659.0, 784.0, 1047.0]
  :abandoned => [330.0]
}
