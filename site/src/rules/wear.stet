// How a bottle's wear lengthens a time.
import ./times { BathTime, Seconds }

// The percentage of the fresh time that each roll adds, as the maker's data sheet gives it.
pub type PercentPerRoll = Int where 0 <= it <= 100, "Enter a percentage from 0 to 100."

// A time stops growing at ten times the fresh one, long after any bottle is dead.
const most_wear = 900

// The percentage that a bottle's rolls so far add to a time.
pub type Wear = Int where 0 <= it <= most_wear

pub fn after(rolls: Int, percent_per_roll: PercentPerRoll) -> Wear {
  require rolls >= 0
  claim result == min(rolls * percent_per_roll, 900)

  min(min(rolls, most_wear) * percent_per_roll, most_wear)
}

pub fn lengthen(fresh: Seconds, wear: Wear) -> BathTime {
  claim result * 100 == fresh * 1000 * (100 + wear)
  claim result >= fresh * 1000

  fresh * (100 + wear) * 10
}

pub proof fn more_rolls_never_shorten(
  fresh: Seconds,
  percent: PercentPerRoll,
  few: Size,
  many: Size,
) {
  require few <= many
  claim lengthen(fresh, after(few, percent)) <= lengthen(fresh, after(many, percent))
}
