// The screen that she works from.
import ../rules/calls
import ../rules/run { Run }
import ../state/saved
import ../state/timer
import ./big_key { BigKey }
import ./dial { Dial }
import ./drift_graph { DriftGraph }
import ./film_strip { FilmStrip }
import ./load_form { BottleWarnings, LoadForm }
import ./note_field { NoteField }
import ./thermometer { TableFlag, Thermometer }

pub view TimerScreen() {
  <div class="timer-screen">
    if timer.current is some(run) {
      <Running run={run}/>
    } else if saved.room.next_run(timer.now) is some(run) {
      <Ready run={run}/>
    } else {
      <p class="empty">"The timer needs a table of times. Add one under Tables & tank."</p>
    }
    <BigKey/>
  </div>
}

view Ready(run: Run) {
  <FilmStrip run={run}/>
  <TableFlag development={run.development}/>
  <BottleWarnings plan={run.plan}/>
  <div class="bench">
    <div class="stage">
      <Dial run={run} now={timer.now}/>
      <div class="call">
        <h2>"Load the tank"</h2>
        <small>
          "Take the developer's temperature, and begin. Every pour and agitation is called, and one key answers them all."
        </small>
        <LoadForm/>
      </div>
    </div>
    <div class="card stack">
      <Thermometer/>
      <DriftGraph run={run} now={timer.now}/>
    </div>
  </div>
}

view Running(run: Run) {
  <FilmStrip run={run} is_live={true}/>
  <TableFlag development={run.development}/>
  <div class="bench">
    <div class="stage">
      if run.phase != :ended { <Dial run={run} now={timer.now}/> }
      <div class="call">
        <small>"{run.plan.recipe.name} · {run.plan.rolls.with_noun("roll", "rolls")}"</small>
        <h2 aria-live="assertive">{calls.headline(run, timer.now)}</h2>
        <p>{calls.detail(run, timer.now)}</p>
        if run.phase != :ended {
          <WaysOut run={run}/>
        } else {
          <NoteField index={saved.room.runs.size - 1}/>
        }
      </div>
    </div>
    <div class="card stack">
      if run.takes_readings(timer.now) { <Thermometer/> }
      <DriftGraph run={run} now={timer.now}/>
    </div>
  </div>
}

view WaysOut(run: Run) {
  <div class="row">
    <button class="small" on.click={timer.ask_to_abandon()}>
      if run.pours() == 0 { "Go back" } else { "Abandon" }
    </button>
    if run.is_locked(timer.now) {
      <button class="small" on.click={timer.ask_to_cut_short()}>"End bath early"</button>
    }
  </div>
}
