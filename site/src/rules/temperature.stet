// Temperatures, and the two scales that they're typed and shown in.
import json { Json }

// A temperature counts ninetieths of a degree Celsius, from freezing to boiling. A tenth of a
// degree is then a whole number on both scales, so no reading is rounded as it's stored.
pub type Temperature = Int where 0 <= it <= 9000

pub const room_temperature: Temperature = 1800

type Degrees = Decimal(1)

// `tenth` is the size of a tenth of a degree, and `freezing` is in tenths.
pub table Scale | symbol: Str | tenth: Int | freezing: Int {
  celsius       | "°C"        | 9          | 0
  fahrenheit    | "°F"        | 5          | 320
}

pub Scale is Json

// Reads "20", "20.5" or "20,5". It's none for anything else, and for ice or steam.
pub fn Scale.parse(self, text: Str) -> Temperature? {
  degrees = try Degrees.read(text.trim().replace(",", "."))
  @from_tenths(degrees.units)
}

// The temperature that's this many tenths of a degree from the one shown.
pub fn Scale.nudge(self, temperature: Temperature, tenths: i8) -> Temperature? {
  @from_tenths(@to_tenths(temperature) + tenths)
}

// As in "20.5".
pub fn Scale.number(self, temperature: Temperature) -> Text {
  Degrees.units(@to_tenths(temperature)).text()
}

// As in "20.5 °C".
pub fn Scale.show(self, temperature: Temperature) -> Text { "{@number(temperature)} {@symbol}" }

// What to tell someone whose entry `parse` has refused.
pub fn Scale.advice(self) -> Text {
  "Enter a temperature in {@symbol}, such as {@number(room_temperature)}."
}

fn Scale.from_tenths(self, tenths: Int) -> Temperature? {
  above_freezing = try tenths.checked_sub(@freezing)
  Temperature.of(try above_freezing.checked_mul(@tenth))
}

fn Scale.to_tenths(self, temperature: Temperature) -> Int {
  (temperature + @tenth / 2) / @tenth + @freezing
}
