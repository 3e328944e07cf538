// The photographer's table of developing times, and how a temperature is looked up in it.
import json { Json }
import ./temperature { Temperature }
import ./times { Seconds }

pub data Row is Json { temperature: Temperature, time: Seconds }

// Whether the table covers a temperature.
pub type Fit = inside | too_cold | too_warm
pub Fit is Json

// As in "below your table".
pub table side(fit: Fit) -> Str {
  :inside   => "within"
  :too_cold => "below"
  :too_warm => "above"
}

// A time never leaves the table without its fit.
pub data Lookup { time: Seconds, fit: Fit }

pub type TimeTable { pub readonly rows: List<Row> }
  claim @rows.size >= 1
  claim is_ascending(@rows)

pub TimeTable is Json

fn is_ascending(rows: [Row]) -> Bool {
  every later in 0..rows.size {
    every earlier in 0..later { rows[earlier].temperature < rows[later].temperature }
  }
}

// Takes rows in any order. It's none if there are no rows, or if two have the same temperature.
pub fn TimeTable.from_rows(rows: [Row]) -> TimeTable? {
  claim if result is some(made) { is_permutation(made.rows, rows) }
  spec has_tie = any row in rows {
    rows.count(other => other.temperature == row.temperature) > 1
  }

  claim (result is none) == (rows.is_empty() or has_tie)

  sorted = rows.sorted_by(row => row.temperature)
  if sorted.is_empty() or not is_ascending(sorted) { return none }
  TimeTable { rows: sorted }
}

pub fn TimeTable.coldest(self) -> Row { @rows[0] }

pub fn TimeTable.warmest(self) -> Row { @rows[@rows.size - 1] }

// She has a row that's at least this cold, and one that's at least this warm.
pub spec fn TimeTable.covers(self, temperature: Temperature) -> Bool {
  has_colder = any row in @rows { row.temperature <= temperature }
  has_colder and any row in @rows { row.temperature >= temperature }
}

// The time is within half a second of the two rows' average, weighted by how near each one is.
spec fn is_on_line(colder: Row, warmer: Row, temperature: Temperature, time: Seconds) -> Bool {
  (above, below) = (temperature - colder.temperature, warmer.temperature - temperature)
  gap = above + below
  miss = time * gap - (colder.time * below + warmer.time * above)
  2 * miss.abs() <= gap
}

pub fn TimeTable.look_up(self, temperature: Temperature) -> Lookup {
  // A temperature is flagged exactly when it's outside the table.
  claim (result.fit == :too_cold) == every row in @rows { temperature < row.temperature }
  claim (result.fit == :too_warm) == every row in @rows { temperature > row.temperature }

  // It then gets the nearest row's time.
  claim if result.fit == :too_cold { result.time == @rows[0].time }
  claim if result.fit == :too_warm { result.time == @rows[@rows.size - 1].time }

  // A temperature that she listed gets the time that she listed.
  claim every row in @rows {
    if row.temperature == temperature { result.time == row.time }
  }

  // Between two neighboring rows, it gets a time between theirs.
  claim every index in 1..@rows.size {
    (colder, warmer) = (@rows[index - 1], @rows[index])
    if colder.temperature < temperature < warmer.temperature {
      min(colder.time, warmer.time) <= result.time <= max(colder.time, warmer.time)
    }
  }

  claim every index in 1..@rows.size {
    (colder, warmer) = (@rows[index - 1], @rows[index])
    if colder.temperature < temperature < warmer.temperature {
      is_on_line(colder, warmer, temperature, result.time)
    }
  }

  // Whatever the temperature, no time is made up that's longer or shorter than all of hers.
  claim any row in @rows { row.time <= result.time }
  claim any row in @rows { row.time >= result.time }

  next = @rows.find_where(row => row.temperature >= temperature)
    else return Lookup { time: @warmest().time, fit: :too_warm }

  if @rows[next].temperature == temperature {
    return Lookup { time: @rows[next].time, fit: :inside }
  }

  if next == 0 { return Lookup { time: @coldest().time, fit: :too_cold } }
  Lookup { time: interpolate(@rows[next - 1], @rows[next], temperature), fit: :inside }
}

// The time on the straight line between two rows, to the nearest second.
fn interpolate(colder: Row, warmer: Row, temperature: Temperature) -> Seconds {
  require colder.temperature < temperature < warmer.temperature
  claim min(colder.time, warmer.time) <= result <= max(colder.time, warmer.time)
  claim is_on_line(colder, warmer, temperature, result)

  gap = warmer.temperature - colder.temperature
  change = (warmer.time - colder.time) * (temperature - colder.temperature)
  colder.time + (change + gap / 2).floor_div(gap)
}

// No developer does this, so it usually means that a row was mistyped.
pub fn TimeTable.slows_as_it_warms(self) -> Bool {
  any index in 1..@rows.size { @rows[index].time > @rows[index - 1].time }
}
