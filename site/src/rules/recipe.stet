// How one film is processed in one developer.
import json { Json }
import ./agitation { Agitation, no_agitation, usual_agitation }
import ./bath { Bath }
import ./time_table { TimeTable }
import ./times { Seconds }

// The times are for fresh chemicals.
pub data Recipe is Json {
  name: Text,
  time_table: TimeTable,
  agitation: Agitation,
  stop: Seconds,
  fix: Seconds,
  wash: Seconds,
}

// Her own pattern is for the developer alone, since fixer mustn't be left to stand.
pub fn Recipe.agitation_in(self, bath: Bath) -> Agitation {
  match bath {
    :develop => @agitation
    :stop | :fix => usual_agitation
    :wash => no_agitation
  }
}
