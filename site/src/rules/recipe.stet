// How one film is processed in one developer.
import json { Json }
import ./agitation { Agitation, no_agitation, usual_agitation }
import ./bath { Bath }
import ./temperature { Temperature }
import ./time_table { TimeTable }
import ./times { Seconds }

// The times are for fresh chemicals.
pub data Recipe is Json {
  name: Text,
  time_table: TimeTable,
  agitation: Agitation,
  stop: Seconds,
  fix: Seconds,
  wash: Seconds,
}

// Her own pattern is for the developer alone, since fixer mustn't be left to stand.
pub fn Recipe.agitation_in(self, bath: Bath) -> Agitation {
  match bath {
    :develop => @agitation
    :stop | :fix => usual_agitation
    :wash => no_agitation
  }
}

// For claims: the time that she gave a bath, at a temperature that holds steady.
pub spec fn Recipe.fresh_time(self, bath: Bath, temperature: Temperature) -> Seconds {
  match bath {
    :develop => @time_table.look_up(temperature).time
    :stop => @stop
    :fix => @fix
    :wash => @wash
  }
}
