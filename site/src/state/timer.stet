// The clock, and the big key.
import ../rules/calls
import ../rules/run { Command, Run }
import ../rules/temperature { Temperature }
import ./saved

// Wet fingers bounce, so the key takes no second press for this long.
const bounce_time = 1s

// Times are worked out from the moment of the pour, so a late tick or a reload loses nothing.
pub var now = Clock.now()

pub live current: Run? = saved.room.current()
pub live is_running = @current is some(run) and run.phase != :ended

task tick {
  restart on @current

  loop {
    @now = Clock.now()
    run = @current else return
    if run.phase is not :soaking(_) { return }
    await sleep(calls.until_next_second(run, @now))
  }
}

pub action press_key() {
  skip if running

  @now = Clock.now()
  moment = @now
  match @current {
    none => saved.change(room => room.begin(moment))
    some(run) if run.is_locked(moment) => return
    some(run) if run.phase == :ended => saved.change(room => room.put_away())
    some(_) => send(:press)
  }

  await sleep(bounce_time)
}

fn send(command: Command) {
  @now = Clock.now()
  (seen, moment) = (saved.room.stage(), @now)
  saved.change(room => room.apply(command, seen, moment))
}

// The reading is also where the next run starts from.
pub fn take_reading(temperature: Temperature) {
  saved.change(room => room.setup.temperature = temperature)
  send(:read(temperature))
}

pub fn nudge(tenths: i8) {
  take_reading(saved.scale.nudge(saved.room.setup.temperature, tenths) else return)
}
