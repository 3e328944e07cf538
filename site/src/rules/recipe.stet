// How one film is processed in one developer.
import json { Json }
import ./agitation { Agitation, no_agitation, usual_agitation }
import ./bath { Bath }
import ./bath_list { BathList, Step }
import ./temperature { Temperature }
import ./time_table { TimeTable }
import ./times { Seconds }

// The times are for fresh chemicals.
pub data Recipe { name: Text, time_table: TimeTable, agitation: Agitation, baths: BathList }

pub Recipe is Json {
  version = 2
  fn upgrade(take old: RecipeV1) -> Recipe {
    Recipe {
      name: old.name,
      time_table: old.time_table,
      agitation: old.agitation,
      baths: BathList.usual(old.stop, old.fix, old.wash),
    }
  }
}

// A recipe as it was saved when every run had the same four baths.
data RecipeV1 {
  name: Text,
  time_table: TimeTable,
  agitation: Agitation,
  stop: Seconds,
  fix: Seconds,
  wash: Seconds,
}

pub RecipeV1 is Json

// Her own pattern is for the developer alone, since fixer mustn't be left to stand. A final
// rinse would foam.
pub fn Recipe.agitation_in(self, bath: Bath) -> Agitation {
  match bath {
    :develop => @agitation
    :presoak | :stop | :bleach | :fix | :wash_aid => usual_agitation
    :wash | :final_rinse => no_agitation
  }
}

// For claims: the time that she gave a bath, at a temperature that holds steady.
pub spec fn Recipe.fresh_time(self, step: Step, temperature: Temperature) -> Seconds {
  step.time else @time_table.look_up(temperature).time
}
