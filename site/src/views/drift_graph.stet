// The developer's temperature over time, against the band that the table covers.
import ../rules/development { Development, complete }
import ../rules/run { Run }
import ../rules/times
import ../state/saved
import ./plot { Axis, BottomLabel, Plot, SideLabel }

pub view DriftGraph(run: Run, now: Moment) {
  live development = run.development
  live end = @development.ends_at()
  live reached = min(Int(run.developing_time(now)), @end)
  live coldest = @development.time_table.coldest().temperature
  live warmest = @development.time_table.warmest().temperature
  live across = Axis { low: 0, high: @end }
  live up = temperature_axis(@development)

  <figure class="drift">
    <Plot label="The developer's temperature over time">
      <rect
        x={plot.left}
        width={plot.right - plot.left}
        y={@up.y(@warmest)}
        height={@up.y(@coldest) - @up.y(@warmest)}
      />
      <SideLabel y={@up.y(@warmest)} text="{saved.scale.number(@warmest)}°"/>
      <SideLabel y={@up.y(@coldest)} text="{saved.scale.number(@coldest)}°"/>
      <BottomLabel x={plot.left} text="0:00"/>
      <BottomLabel x={plot.right} text={times.show_left(@end)}/>
      x = @across.x(@reached)
      y = @up.y(@development.latest.temperature)
      <line class="to-come" x1={x} y1={y} x2={plot.right} y2={y}/>
      <polyline points="{steps(@development, @across, @up)} {x},{y}"/>
      <circle cx={x} cy={y} r="5"/>
    </Plot>
    <figcaption>{caption(run)}</figcaption>
  </figure>
}

fn temperature_axis(development: Development) -> Axis {
  rows = development.time_table
  var axis = Axis { low: rows.coldest().temperature, high: rows.warmest().temperature }
  for reading in development.readings() {
    axis.low = min(axis.low, reading.temperature)
    axis.high = max(axis.high, reading.temperature)
  }

  axis
}

// A reading holds until the next, so the line is a staircase. It ends where the latest was taken.
fn steps(development: Development, across: Axis, up: Axis) -> Text {
  var points = ""
  for leg in development.past {
    y = up.y(leg.reading.temperature)
    points.add("{across.x(leg.reading.at)},{y} {across.x(leg.until)},{y} ")
  }

  points + "{across.x(development.latest.at)},{up.y(development.latest.temperature)}"
}

fn caption(run: Run) -> Text {
  development = run.development
  if run.developed() is some(time) {
    percent = F64(development.progress_at(time)) * 100.0 / F64(complete)
    return "By your table, it was {percent.to_fixed(0)}% developed."
  }

  planned = development.readings()[0].full_time.ceil_div(1000)
  change = development.ends_at().ceil_div(1000) - planned
  if change > 0 {
    return "Drift adds {times.show(change)} to the planned {times.show(planned)}."
  }

  if change < 0 {
    return "Drift takes {times.show(-change)} off the planned {times.show(planned)}."
  }

  "The shaded band is what your table covers."
}
