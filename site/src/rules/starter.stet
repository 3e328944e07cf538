// The examples that a first visit finds, so that the timer can be tried before anything is typed.
import ./agitation { usual_agitation }
import ./bath { Bath }
import ./bath_list { BathList }
import ./darkroom { Darkroom }
import ./recipe { Recipe }
import ./setup { Setup, Tank }
import ./shelf { Bottle, Capacity }
import ./temperature { Scale }
import ./time_table { Row, TimeTable }
import ./times
import ./wear { PercentPerRoll }

pub fn example_darkroom() -> Darkroom {
  var room = Darkroom(Setup { tank: Tank { volume: 600, reels: 2 } })
  room.setup.save_recipe("example", example_recipe())
  room.add_bottle(liter_of("D-76 stock", :develop, 4, 10))
  room.add_bottle(liter_of("Citric stop", :stop, 15, 0))
  room.add_bottle(liter_of("Rapid fixer", :fix, 24, 4))
  room
}

fn example_recipe() -> Recipe {
  rows = [row("18", "9:00"), row("20", "7:30"), row("22", "6:10"), row("24", "5:00")]
  Recipe {
    name: "Example: HP5 Plus in D-76",
    time_table: TimeTable.from_rows(rows) else panic("the example's temperatures differ"),
    agitation: usual_agitation,
    baths: BathList.usual(60, 300, 600),
  }
}

fn row(celsius: Str, time: Str) -> Row {
  Row {
    temperature: Scale.celsius.parse(celsius) else panic("the example has a bad temperature"),
    time: times.parse(time) else panic("the example has a bad time"),
  }
}

fn liter_of(name: Str, bath: Bath, capacity: Capacity, percent_per_roll: PercentPerRoll) -> Bottle {
  Bottle { name, bath, volume: 1000, capacity, percent_per_roll }
}
