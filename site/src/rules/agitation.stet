// When the tank is to be agitated.
import json { Json }

pub type Pace = Int where 0 <= it < 60_000

// Agitate for the `first` seconds, and then for a `burst` at each multiple of `interval` on the
// clock. An interval of 0 leaves the tank to stand.
pub data Agitation is Json { first: Pace, burst: Pace, interval: Pace }

pub const usual_agitation = Agitation { first: 30, burst: 10, interval: 60 }
pub const no_agitation = Agitation { first: 0, burst: 0, interval: 0 }

// In milliseconds since the pour.
pub data Spell { from: Int, until: Int }

// The spells of agitation before `end`, in order. Those that touch are joined into one.
pub fn Agitation.spells(self, end: Int) -> List<Spell> {
  var spells = List<Spell>()
  add_spell(edit spells, 0, min(@first * 1000, end))
  if @interval == 0 { return spells }
  for count in 1..end.ceil_div(@interval * 1000) {
    from = count * @interval * 1000
    add_spell(edit spells, from, min(from + @burst * 1000, end))
  }

  spells
}

fn add_spell(edit spells: List<Spell>, from: Int, until: Int) {
  if from >= until { return }
  last = spells.size - 1
  if last >= 0 and spells[last].until >= from {
    spells[last].until = max(spells[last].until, until)
  } else {
    spells.push(Spell { from, until })
  }
}
