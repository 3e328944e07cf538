// A run's baths, as frames on a strip of film.
import ../rules/bath { Bath }
import ../rules/run { Run }
import ../rules/times

// A bath that has been drained shows the time that it got, and the others the time that they need.
// A strip that `wraps`, as in the log, has room for each bottle's whole name.
pub view FilmStrip(run: Run, is_live: Bool = false, wraps: Bool = false) {
  <ol class="film-strip" class.long={run.steps().size > 4} class.wrapped={wraps} aria-label="Baths">
    for index, step in run.steps() key index {
      spent = run.spent.get(index)
      is_current = is_live and run.phase != :ended and index == run.spent.size
      <li class.drained={spent is not none} aria-current={is_current}>
        <span>{step.bath.title}</span>
        <strong>
          match spent {
            some(time) => "{times.show_passed(time)}"
            none if run.is_abandoned => "–"
            none => "{times.show_left(run.time_for(step))}"
          }
        </strong>
        <small>
          if spent is none and run.is_abandoned {
            "Not poured"
          } else {
            <BathSource run={run} bath={step.bath} is_shortened={not wraps}/>
          }
        </small>
      </li>
    }
  </ol>
}

view BathSource(run: Run, bath: Bath, is_shortened: Bool) {
  match run.plan.source(bath) {
    some(source) => {
      <bdi class.shortened={is_shortened}>{source.label}</bdi>
      if source.wear > 0 { " +{source.wear}%" }
    }
    none if bath.is_water() => "Water"
    none => "One use"
  }
}
