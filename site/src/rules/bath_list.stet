// The baths that a table lists, in the order that the film meets them.
import json { Json }
import ./bath { Bath, chemicals }
import ./times { Seconds }

pub const most_baths = 10

// One bath in a list, with its time when fresh. Develop has none, since the table's rows time it.
pub data Step { bath: Bath, time: Seconds? = none } where (time is none) == (bath == :develop)

pub Step is Json

pub type BathList { pub readonly steps: List<Step> }
  claim 1 <= @steps.size <= most_baths
  claim @steps.get(develop_place(@steps))?.bath == :develop
  claim every place in 1..@steps.size { @steps[place].bath != :presoak }
  // allow(slow-guard): There are ten steps at most.
  claim every later in 0..@steps.size {
    every earlier in 0..later { may_share_list(@steps[earlier].bath, @steps[later].bath) }
  }

pub BathList is Json

fn develop_place(steps: [Step]) -> Size {
  if steps.first()?.bath == :presoak { 1 } else { 0 }
}

fn may_share_list(one: Bath, other: Bath) -> Bool { one != other or one == :wash }

// Why some baths don't make a list.
pub type Flaw = too_many | no_develop | repeated(Bath) | late_presoak | before_develop(Bath)

// The rules as she gave them.
spec fn is_allowed(steps: [Step]) -> Bool {
  has_develop = any step in steps { step.bath == :develop }
  steps.size <= 10 and has_develop and every place, step in steps {
    every later in (place + 1)..steps.size {
      next = steps[later].bath
      (next != step.bath or next == :wash)
        and next != :presoak
        and (next != :develop or step.bath == :presoak)
    }
  }
}

pub fn BathList.from_steps(steps: [Step]) -> BathList {
  claim succeeds == is_allowed(steps)
  claim if succeeds { result.steps == steps }

  if steps.size > most_baths { fail Flaw.too_many }
  if not steps.any(step => step.bath == :develop) { fail Flaw.no_develop }
  for later, step in steps {
    if steps[..later].any(earlier => not may_share_list(earlier.bath, step.bath)) {
      fail Flaw.repeated(step.bath)
    }
  }

  if steps[1..].any(step => step.bath == :presoak) { fail Flaw.late_presoak }
  first = steps[develop_place(steps)].bath
  if first != :develop { fail Flaw.before_develop(first) }
  BathList { steps }
}

// Develop, Stop, Fix and Wash.
pub fn BathList.usual(stop: Seconds, fix: Seconds, wash: Seconds) -> BathList {
  BathList {
    steps: [
      Step { bath: :develop },
      Step { bath: :stop, time: stop },
      Step { bath: :fix, time: fix },
      Step { bath: :wash, time: wash },
    ],
  }
}

pub fn BathList.develop_place(self) -> Size {
  claim result < @steps.size
  claim every place, step in @steps { (step.bath == :develop) == (place == result) }

  develop_place(@steps)
}

pub fn BathList.has(self, bath: Bath) -> Bool { @steps.any(step => step.bath == bath) }

// Those of its baths that can come from a bottle, in order.
pub fn BathList.chemicals(self) -> List<Bath> {
  @steps.map(step => step.bath).filter(bath => chemicals.has(bath))
}
