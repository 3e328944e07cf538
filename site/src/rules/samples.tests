// Values that several tests share. Their numbers are easy to work with by hand.
import ./agitation { usual_agitation }
import ./bath { Bath }
import ./bath_list { BathList, Step }
import ./recipe { Recipe }
import ./run { Plan, Run, Source }
import ./shelf { Bottle }
import ./temperature { Temperature }
import ./time_table { Row, TimeTable }

pub fn celsius(degrees: Int) -> Temperature { degrees * 90 }

// Ten minutes at 18 °C, eight at 20 °C and four at 24 °C.
pub fn round_table() -> TimeTable {
  rows = [(18, 600), (20, 480), (24, 240)].map(((degrees, time)) => Row {
    temperature: celsius(degrees),
    time,
  })

  TimeTable.from_rows(rows) else panic("it's a valid table")
}

// It lasts four rolls, and each adds a tenth.
pub fn bottle_of(bath: Bath) -> Bottle {
  Bottle { name: bath.title, bath, volume: 1000, capacity: 4, percent_per_roll: 10 }
}

pub fn second(count: Int) -> Moment { Moment.from_seconds(count) }

// Each bath but the developer takes a minute.
pub fn list_of(baths: [Bath]) -> BathList {
  BathList.from_steps(baths.map(bath => Step {
    bath,
    time: if bath == :develop { none } else { 60 },
  }))
}

pub fn round_recipe() -> Recipe {
  Recipe {
    name: "Round",
    time_table: round_table(),
    agitation: usual_agitation,
    baths: BathList.usual(60, 300, 600),
  }
}

// Two rolls at 20 °C, in fresh developer, a stop bath that's used once, and fixer that adds a
// fifth.
pub fn sample_run() -> Run {
  sources: List<Source> = [
    Source { bath: :develop, bottle: 0, label: "D-76", wear: 0 },
    Source { bath: :fix, bottle: 1, label: "Hypam", wear: 20 },
  ]
  Run(Plan { recipe: round_recipe(), rolls: 2, volume: 600, sources }, celsius(20), second(0))
}

// How many seconds each of a run's baths should last.
pub fn seconds_for(run: Run) -> List<Int> { run.steps().map(step => run.time_for(step) / 1000) }
