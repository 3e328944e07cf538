// Changing a bath's bottle while a run is under way.
import widgets/dialog
import ../rules/calls
import ../rules/run { Run }
import ../state/timer
import ./bottle_warnings { BottleWarnings }
import ./picker { BottlePicker }

pub view ChangeBottles(run: Run) {
  var is_open = false

  // The space bar works from a list, and her hands are then too wet to put the choices away.
  task close_as_run_moves_on {
    restart on run.pours(), run.spent.size

    @is_open = false
  }

  <button class="small" on.click={@is_open = true}>"Change bottles"</button>
  if @is_open { <Choices run={run} on.close={@is_open = false}/> }
}

// It covers the timer on a phone, so it has the countdown and the call too.
view Choices(run: Run, on.close) {
  <dialog.Dialog class="bottle-choices" aria-label="Bottles for this run" on.close={on.close()}>
    <div class="choices">
      <header>
        <hgroup>
          <strong>"{calls.countdown(run, timer.now)} · {calls.headline(run, timer.now)}"</strong>
          <p>{calls.detail(run, timer.now)}</p>
        </hgroup>
        <button class="primary" autofocus on.click={on.close()}>"Done"</button>
      </header>
      <div class="pickers">
        // The run's bottle may not be the shelf's choice, which adding a bottle can change.
        for bath in run.plan.recipe.baths.chemicals() {
          <BottlePicker
            field={:change_bottles_list}
            bath={bath}
            chosen={run.plan.source(bath)?.bottle}
            is_poured={not run.awaits(bath)}
          />
        }
      </div>
      <BottleWarnings run={run}/>
      if run.plan.recipe.baths.chemicals().any(bath => not run.awaits(bath)) {
        <small class="muted">"A bath that has been poured keeps its bottle."</small>
      }
    </div>
  </dialog.Dialog>
}
