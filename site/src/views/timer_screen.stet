// The screen that she works from.
import ../rules/calls
import ../state/saved
import ../state/timer
import ./big_key { BigKey }
import ./film_strip { FilmStrip }

pub view TimerScreen() {
  <div class="timer-screen">
    if timer.current is some(run) {
      <FilmStrip run={run} is_live={true}/>
      <div class="bench">
        <div class="call">
          <h2 aria-live="assertive">{calls.headline(run, timer.now)}</h2>
          <p>{calls.detail(run, timer.now)}</p>
        </div>
      </div>
    } else if saved.room.next_run(timer.now) is some(run) {
      <FilmStrip run={run}/>
    }
    <BigKey/>
  </div>
}
