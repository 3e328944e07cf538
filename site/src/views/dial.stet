// The countdown, inside a ring that fills as the bath does its work.
import ../rules/calls
import ../rules/development { complete }
import ../rules/run { Run }
import ../rules/times { Elapsed }

pub view Dial(run: Run, now: Moment) {
  live done = percent_done(run, run.elapsed(now))

  <div class="dial {calls.call_at(run, now).name}">
    <svg class="rings" viewBox="-100 -100 200 200" aria-hidden="true">
      <circle class="track" r="84"/>
      <circle class="done" r="84" pathLength="100" stroke-dasharray="{@done} 100"/>
      for spell in calls.spells(run) key spell.from {
        from = percent_done(run, spell.from)
        length = percent_done(run, spell.until) - from
        <circle
          class="spell"
          r="95"
          pathLength="100"
          stroke-dasharray="{length} 100"
          stroke-dashoffset={0.0 - from}
        />
      }
    </svg>
    <div class="face">
      <Tank/>
      <div role="timer">{calls.countdown(run, now)}</div>
      <small>"{@done.floor().to_fixed(0)}% done"</small>
    </div>
  </div>
}

// The developer's ring measures development and not time. So a reading moves only the marks that
// are still ahead.
fn percent_done(run: Run, time: Elapsed) -> F64 {
  (part, whole) = match run.bath() {
    :develop => (run.development.progress_at(time), complete)
    else => (Int(time), run.time_for(run.bath()))
  }

  min(F64(part) * 100.0 / F64(whole), 100.0)
}

// The style sheet turns it over, or tips it, to act out the call.
view Tank() {
  <svg class="tank" viewBox="0 0 40 40" aria-hidden="true">
    <rect x="15" y="2" width="10" height="3.5" rx="1"/>
    <rect x="8" y="6.5" width="24" height="6" rx="1.5"/>
    <path d="M10 13.5h20l-1 22a2.5 2.5 0 0 1-2.5 2.5h-13a2.5 2.5 0 0 1-2.5-2.5z"/>
    <path class="reel" d="M14 20h12M14 32h12M20 20v12"/>
  </svg>
}
