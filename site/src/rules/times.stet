// Lengths of time, and how they're typed and shown.

// A time that the photographer enters, up to the 999:59 that the dial has room for.
pub type Seconds = Int where 1 <= it < 60_000

// How long a bath should last in milliseconds, once its bottle's wear is allowed for.
pub type BathTime = Int where 1000 <= it <= 600_000_000

pub const thirty_days = 2_592_000_000

// Milliseconds since a bath was poured. The clock of a forgotten bath stops after thirty days.
pub type Elapsed = Int where 0 <= it <= thirty_days

pub fn between(start: Moment, now: Moment) -> Elapsed { (now - start).ms().clamp(0, thirty_days) }

// Reads "7:30", or "7" for whole minutes. "7.30" is refused, since it could mean 7:30 or 7:18.
pub fn parse(text: Str) -> Seconds? {
  (minutes_text, rest) = text.trim().cut(':')
  seconds_text = rest else "00"
  minutes = try minutes_text.parse_digits(10)
  seconds = try seconds_text.parse_digits(10)
  if minutes > 999 or seconds > 59 or seconds_text.size != 2 { return none }
  Seconds.of(minutes * 60 + seconds)
}

// As in "7:05".
pub fn show(seconds: Int) -> Text { "{seconds / 60}:{(seconds % 60).zero_pad(2)}" }

// Time to come is rounded up, so that a countdown shows 0:00 only when it's over.
pub fn show_left(milliseconds: Int) -> Text { show(milliseconds.ceil_div(1000)) }

// Time that has passed is rounded down, as on a stopwatch.
pub fn show_passed(milliseconds: Int) -> Text { show(milliseconds / 1000) }
