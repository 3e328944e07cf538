// Values that several tests share. Their numbers are easy to work with by hand.
import ./bath { Bath }
import ./shelf { Bottle }
import ./temperature { Temperature }
import ./time_table { Row, TimeTable }

pub fn celsius(degrees: Int) -> Temperature { degrees * 90 }

// Ten minutes at 18 °C, eight at 20 °C and four at 24 °C.
pub fn round_table() -> TimeTable {
  rows = [(18, 600), (20, 480), (24, 240)].map(((degrees, time)) => Row {
    temperature: celsius(degrees),
    time,
  })

  TimeTable.from_rows(rows) else panic("it's a valid table")
}

// It lasts four rolls, and each adds a tenth.
pub fn bottle_of(bath: Bath) -> Bottle {
  Bottle { name: bath.title, bath, volume: 1000, capacity: 4, percent_per_roll: 10 }
}
