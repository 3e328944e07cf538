// The countdown, inside a ring that fills as the bath does its work.
import ../rules/calls
import ../rules/development { complete }
import ../rules/run { Run }
import ../rules/times { Elapsed }

pub view Dial(run: Run, now: Moment) {
  live done = percent_done(run, run.elapsed(now))

  <div class="dial {calls.call_at(run, now).name}">
    <svg class="rings" viewBox="-100 -100 200 200" aria-hidden="true">
      <circle class="track" r="84"/>
      <circle class="done" r="84" pathLength="100" stroke-dasharray="{@done} 100"/>
      for spell in calls.spells(run) key spell.from {
        from = percent_done(run, spell.from)
        length = percent_done(run, spell.until) - from
        <circle
          class="spell"
          r="95"
          pathLength="100"
          stroke-dasharray="{length} 100"
          stroke-dashoffset={0.0 - from}
        />
      }
    </svg>
    <div class="face">
      <Tank/>
      <div role="timer">{calls.countdown(run, now)}</div>
      <small>"{@done.floor().to_fixed(0)}% done"</small>
    </div>
  </div>
}

// The developer's ring measures development and not time. So a reading moves only the marks that
// are still ahead.
fn percent_done(run: Run, time: Elapsed) -> F64 {
  (part, whole) = match run.bath() {
    :develop => (run.development.progress_at(time), complete)
    else => (Int(time), run.time_for(run.step()))
  }

  min(F64(part) * 100.0 / F64(whole), 100.0)
}

// The style sheet turns it over, or tips it, to act out the call.
view Tank() {
  <svg class="tank" viewBox="0 0 40 40" aria-hidden="true">
    <path d="M13 2h14v4l5 3H8l5-3z"/>
    <rect x="6" y="9" width="28" height="4" rx="1.5"/>
    <rect x="7" y="14" width="26" height="23" rx="2.5"/>
    <path
      class="reel"
      d="M19 25a1.5 1.5 0 0 1 3 0a3 3 0 0 1-6 0a4.5 4.5 0 0 1 9 0a6 6 0 0 1-12 0a7.5 7.5 0 0 1 15 0"
    />
  </svg>
}
