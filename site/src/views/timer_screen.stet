// The screen that she works from.
import ../rules/calls
import ../rules/run { Run }
import ../state/saved
import ../state/timer
import ./big_key { BigKey }
import ./bottle_warnings { BottleWarnings }
import ./change_bottles { ChangeBottles }
import ./dial { Dial }
import ./drift_graph { DriftGraph }
import ./film_strip { FilmStrip }
import ./load_form { LoadForm }
import ./negatives { Negatives }
import ./note_field { NoteField }
import ./thermometer { TableFlag, Thermometer }

pub view TimerScreen() {
  live shown = if timer.current is none { saved.room.next_run(timer.now) } else { timer.current }

  // On a phone she may have scrolled down to choose a bottle, which would hide the first call.
  task show_the_call {
    run while timer.is_running

    Window.scroll("html", 0, 0)
  }

  <div class="timer-screen">
    if @shown is some(run) {
      <Bench run={run} has_begun={timer.current is not none}/>
    } else {
      <p class="empty">"The timer needs a table of times. Add one under Tables & tank."</p>
    }
    <div class="dock">
      if @shown is some(run) {
        <div class="flags">
          <TableFlag development={run.development}/>
          if timer.current is none { <BottleWarnings run={run}/> }
        </div>
      }
      <BigKey/>
    </div>
  </div>
}

// Until a run has begun, this previews the one that would.
view Bench(run: Run, has_begun: Bool) {
  // The key winds a long strip back to its start for the next roll.
  <FilmStrip key={has_begun} run={run} is_live={has_begun}/>
  <div class="bench">
    <div class="stage" class.begun={has_begun}>
      if run.phase != :ended {
        <Dial run={run} now={timer.now}/>
      } else if not run.is_abandoned {
        <Negatives/>
      }
      <div class="call">
        if has_begun { <Calling run={run}/> } else { <Loading/> }
      </div>
    </div>
    <div class="card stack">
      if timer.takes_readings { <Thermometer/> }
      <DriftGraph run={run} now={timer.now}/>
    </div>
  </div>
}

view Loading() {
  <h2>"Load the tank"</h2>
  <small>
    "Take the developer's temperature, and begin. "
    "Each pour and agitation is called, and one key does the rest."
  </small>
  <LoadForm/>
  <div class="row">
    <button class="small" on.click={timer.rehearse()}>
      "Rehearse at {timer.rehearsal_speed}× speed"
    </button>
  </div>
}

view Calling(run: Run) {
  if saved.is_rehearsing {
    <strong class="flag">"Rehearsal. Don't develop real film by this clock."</strong>
  } else {
    <small class="tankful">
      <bdi class="shortened">{run.plan.recipe.name}</bdi>
      " · {run.plan.rolls.with_noun("roll", "rolls")}"
    </small>
  }
  <h2 aria-live="assertive">{calls.headline(run, timer.now)}</h2>
  if run.phase != :ended {
    <p>{calls.detail(run, timer.now)}</p>
    <WaysOut run={run}/>
  } else if saved.is_rehearsing {
    <p>"Nothing was logged, and no bottle was worn."</p>
  } else {
    <p>{calls.detail(run, timer.now)}</p>
    <NoteField index={saved.room.runs.size - 1}/>
  }
}

view WaysOut(run: Run) {
  <div class="row">
    if saved.is_rehearsing {
      <button class="small" on.click={saved.end_rehearsal()}>"End rehearsal"</button>
    } else {
      <button class="small" on.click={timer.ask_to_abandon()}>
        if run.pours() == 0 { "Go back" } else { "Abandon" }
      </button>
      <ChangeBottles run={run}/>
    }
    if run.is_locked(timer.now) {
      <button class="small" on.click={timer.ask_to_cut_short()}>"End bath early"</button>
    }
  </div>
}
