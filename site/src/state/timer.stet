// The clock, and the big key.
import widgets/dialog
import ../rules/calls
import ../rules/clock_watch { Watch }
import ../rules/darkroom { Stage }
import ../rules/run { Command, Run }
import ../rules/temperature { Temperature }
import ./device { Device }
import ./saved
import ./wall_clock

// Wet fingers bounce, so the key takes no press for this long after the run has moved on.
const bounce_time = 1s

pub const rehearsal_speed = 10

// Times are worked out from the moment of the pour, so a late tick or a reload loses nothing.
pub var now = wall_clock.read()
var rehearsal_began = wall_clock.read()
var watch = Watch(wall_clock.glance())

live speed = if saved.is_rehearsing { rehearsal_speed } else { 1 }
pub live current: Run? = saved.room.current()
pub live is_running = @current is some(run) and run.phase != :ended
pub live takes_readings = @current?.takes_readings(@now) else true
pub live is_clock_set_back: Bool = @watch.is_flagged

fn read_clock() {
  glance = wall_clock.glance()
  @now = @rehearsal_began + (glance.wall - @rehearsal_began) * @speed
  @watch.look(@current, saved.is_rehearsing, glance)
}

pub fn rehearse() {
  @rehearsal_began = wall_clock.read()
  saved.start_rehearsal(@rehearsal_began)
}

task tick {
  restart on @current

  loop {
    read_clock()
    run = @current else return
    if run.phase is not :soaking(_) { return }
    await sleep(calls.until_next_second(run, @now) / @speed)
  }
}

// A browser lets go of the screen whenever the page is hidden, so it has to be asked again.
task stay_awake {
  restart on @is_running

  loop {
    if Window.is_visible() { Device.keep_awake(@is_running) }
    await Window.wait_for(["visibilitychange"])
  }
}

action rest_key() {
  restart if running

  await sleep(bounce_time)
}

pub fn press_key() {
  if rest_key.running { return }
  read_clock()
  moment = @now
  match @current {
    none => saved.change(room => room.begin(moment))
    some(run) if run.is_locked(moment) => return
    some(run) if run.phase == :ended => saved.change(room => room.put_away())
    some(_) => send(:press, saved.room.stage())
  }

  rest_key()
}

fn send(command: Command, seen: Stage) {
  read_clock()
  moment = @now
  saved.change(room => room.apply(command, seen, moment))
  rest_key()
}

pub fn take_reading(temperature: Temperature) {
  read_clock()
  moment = @now
  saved.change(room => room.take_reading(temperature, moment))
}

pub fn nudge(tenths: i8) {
  take_reading(saved.scale.nudge(saved.room.setup.temperature, tenths) else return)
}

pub action ask_to_abandon() {
  skip if running

  seen = saved.room.stage()
  is_dry = @current?.pours() == 0
  if not is_dry
      and not await dialog.confirm(
        "Abandon this roll?",
        detail: "It stays in the log, and still counts against each bottle that has been poured.",
        accept: "Abandon it",
        decline: "Keep going",
        is_destructive: true,
      ) {
    return
  }

  send(:abandon, seen)
  if is_dry { saved.change(room => room.put_away()) }
}

pub action ask_to_cut_short() {
  skip if running

  seen = saved.room.stage()
  if await dialog.confirm(
    "End this bath before its time?",
    accept: "End it now",
    decline: "Keep going",
  ) {
    send(:cut_short, seen)
  }
}
