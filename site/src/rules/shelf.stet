// The bottles of reusable chemicals, and which of them the next roll will use.
import json { Json }
import ./bath { Bath }
import ./wear { PercentPerRoll }

pub type Milliliters = Int
  where 1 <= it <= 99_999, "Enter a whole number of milliliters, up to 99999."

pub type Capacity = Int where 1 <= it <= 9999, "Enter a number of rolls from 1 to 9999."
pub type EarlierRolls = Int where 0 <= it <= 9999, "Enter a number of rolls from 0 to 9999."

// `earlier_rolls` went through it without this page. The rest are counted from the log.
pub data Bottle is Json {
  name: Text,
  bath: Bath,
  volume: Milliliters,
  capacity: Capacity,
  percent_per_roll: PercentPerRoll,
  earlier_rolls: EarlierRolls = 0,
  batch: Int = 1,
  is_retired: Bool = false,
}

// What the page calls the bottle.
pub fn Bottle.label(self) -> Text {
  if @batch == 1 { @name } else { "{@name} (batch {@batch})" }
}

// A bottle's place on the shelf.
pub type BottleId = Size

// A bath that has no bottle chosen is mixed for one use.
pub type Shelf {
  pub readonly bottles: List<Bottle> = [],
  pub readonly chosen: Map<Bath, BottleId> = Map(),
}
  // Fixer is never chosen as the developer, and nor is a bottle that's been poured away.
  claim every bath, id in @chosen { offers(@bottles, bath, id) }
  claim every method { keeps_ids(old @bottles, @bottles) }
  claim every method except [edit_bottle] { keeps_details(old @bottles, @bottles) }
  claim every method except [choose] { keeps_choices(old self, self) }
  claim every method except [choose] { strands_no_bottle(old self, self) }

pub Shelf is Json

// An id in the log always means the same bottle. None is removed, moved, refilled or brought back.
pub spec fn keeps_ids(before: [Bottle], after: [Bottle]) -> Bool {
  after.size >= before.size and every id, was in before {
    after[id].bath == was.bath
      and after[id].batch == was.batch
      and (after[id].is_retired or not was.is_retired)
  }
}

// Two bottles may differ only in what she typed, so this is what stops them from trading places.
pub spec fn keeps_details(before: [Bottle], after: [Bottle]) -> Bool {
  every id, was in before {
    after.get(id) is some(bottle) and bottle == Bottle { ..was, is_retired: bottle.is_retired }
  }
}

// Her choice for a bath stands until its bottle is retired. Passing over the bottles that are
// there, to mix for one use, is a choice too.
pub spec fn keeps_choices(before: Shelf, after: Shelf) -> Bool {
  every bath: Bath {
    match before.chosen.get(bath) {
      some(id) => after.chosen.get(bath) == id or not offers(after.bottles, bath, id)
      none => not after.chosen.has(bath) or before.bottles_of(bath).is_empty()
    }
  }
}

// Unless she chose it, a bath doesn't end up on "One use" beside the only bottle that could fill
// it.
pub spec fn strands_no_bottle(before: Shelf, after: Shelf) -> Bool {
  every bath: Bath {
    was_her_choice = not before.chosen.has(bath) and not before.bottles_of(bath).is_empty()
    was_her_choice or after.chosen.has(bath) or after.bottles_of(bath).size != 1
  }
}

fn offers(bottles: [Bottle], bath: Bath, id: BottleId) -> Bool {
  id < bottles.size and bottles[id].bath == bath and not bottles[id].is_retired
}

pub fn Shelf.new() -> Shelf { Shelf {} }

pub fn Shelf.bottles_of(self, bath: Bath) -> List<BottleId> {
  claim every id: BottleId { result.has(id) == offers(@bottles, bath, id) }
  claim every later in 0..result.size {
    every earlier in 0..later { result[earlier] < result[later] }
  }

  var ids = List<BottleId>()
  for id in 0..@bottles.size {
    if offers(@bottles, bath, id) { ids.push(id) }
  }

  ids
}

pub fn Shelf.choose(edit self, bath: Bath, choice: BottleId?) {
  claim if choice is some(id) and not offers(@bottles, bath, id) {
    identical(self, old self)
  } else {
    @chosen.get(bath) == choice
  }

  claim every other: Bath {
    other == bath or @chosen.get(other) == (old @chosen).get(other)
  }

  claim @bottles == old @bottles

  match choice {
    some(id) => if offers(@bottles, bath, id) { @chosen[bath] = id }
    none => _ = @chosen.swap_remove(bath)
  }
}

// The new bottle is chosen if it's the only one of its chemical.
pub fn Shelf.add(edit self, bottle: Bottle) {
  claim @bottles == old @bottles + [bottle]
  claim every bath, id in old @chosen { @chosen.get(bath) == id }

  id = @bottles.size
  is_only_one = @bottles_of(bottle.bath).is_empty()
  @bottles.push(bottle)
  if is_only_one { @choose(bottle.bath, id) }
}

// Corrects what she typed for a bottle. It can't become another chemical, or another batch.
pub fn Shelf.edit_bottle(edit self, id: BottleId, bottle: Bottle) {
  claim @bottles.size == old @bottles.size and identical(@chosen, old @chosen)
  claim every other, kept in old @bottles { other == id or @bottles.get(other) == kept }
  claim if @bottles.get(id) is some(now) {
    now == Bottle { ..bottle, bath: now.bath, batch: now.batch, is_retired: now.is_retired }
  }

  was = @bottles.get(id) else return
  @bottles[id] = Bottle { ..bottle, bath: was.bath, batch: was.batch, is_retired: was.is_retired }
}

// A bath that loses its chosen bottle, and what it gets instead. With no successor, it's mixed for
// one use.
pub data Handover { bath: Bath, successor: BottleId? }

// What she has to be told before a bottle is retired. It's none unless that bottle is chosen, and
// has no fresh batch to take its place.
pub fn Shelf.handover(self, id: BottleId, mixes_fresh: Bool) -> Handover? {
  claim every bath: Bath {
    (result?.bath == bath) == (@chosen.get(bath) == id and not mixes_fresh)
  }

  // A bottle is the successor just when it's the only one of its chemical that will be left.
  claim if result is some(found) {
    every other: BottleId {
      (found.successor == other) == is_only_other(@bottles, found.bath, id, other)
    }
  }

  bath = try @bottles.get(id)?.bath
  if mixes_fresh or @chosen.get(bath) != id { return none }
  left = @bottles_of(bath).filter(other => other != id)
  Handover { bath, successor: if left is [only] { only } else { none } }
}

spec fn is_only_other(bottles: [Bottle], bath: Bath, id: BottleId, other: BottleId) -> Bool {
  other != id and offers(bottles, bath, other) and every third in 0..bottles.size {
    third == id or third == other or not offers(bottles, bath, third)
  }
}

// A fresh batch gets an id of its own, the next batch number, and none of the old one's rolls. All
// else about it is the same, including any field that's added later.
pub spec fn gains_fresh_batch(before: [Bottle], after: [Bottle], spent: Bottle) -> Bool {
  after.size == before.size + 1
    and after.last() is some(fresh)
    and fresh.batch == spent.batch + 1
    and fresh == Bottle { ..spent, batch: fresh.batch, earlier_rolls: 0 }
}

// Takes a bottle out of use. With `mixes_fresh`, a new batch of the same chemical takes its place.
pub fn Shelf.retire(edit self, id: BottleId, mixes_fresh: Bool) {
  claim every other, kept in old @bottles {
    @bottles.get(other)?.is_retired == (kept.is_retired or other == id)
  }

  claim if mixes_fresh and (old @bottles).get(id) is some(spent) and not spent.is_retired {
    gains_fresh_batch(old @bottles, @bottles, spent)
  } else {
    @bottles.size == old @bottles.size
  }

  // If she had chosen the old bottle, she gets the fresh batch, or else its successor.
  claim every bath: Bath {
    before = (old @chosen).get(bath)
    if before != id {
      @chosen.get(bath) == before
    } else if mixes_fresh {
      @chosen.get(bath) == old @bottles.size
    } else {
      @chosen.get(bath) == (old self).handover(id, mixes_fresh)?.successor
    }
  }

  was = @bottles.get(id) else return
  if was.is_retired { return }
  was_chosen = @chosen.get(was.bath) == id
  if was_chosen { @choose(was.bath, @handover(id, mixes_fresh)?.successor) }
  @bottles[id].is_retired = true
  if mixes_fresh {
    @bottles.push(Bottle { ..was, earlier_rolls: 0, batch: was.batch + 1 })
    if was_chosen { @choose(was.bath, @bottles.size - 1) }
  }
}
