import ./samples { bottle_of }

fn two_developers_and_a_fixer() -> Shelf {
  var shelf = Shelf()
  shelf.add(Bottle { ..bottle_of(:develop), earlier_rolls: 3 })
  shelf.add(bottle_of(:develop))
  shelf.add(bottle_of(:fix))
  shelf
}

test "the first bottle of a bath is chosen, and fixer can't stand in for it" {
  var shelf = two_developers_and_a_fixer()
  shelf.choose(:develop, 2)
  expect shelf.chosen.get(:develop) == 0 and shelf.chosen.get(:stop) is none
}

test "a fresh batch takes the old one's place, once" {
  var shelf = two_developers_and_a_fixer()
  shelf.retire(0, mixes_fresh: true)
  shelf.retire(0, mixes_fresh: true)
  expect shelf.bottles_of(:develop) == [1, 3] and shelf.chosen.get(:develop) == 3
  expect shelf.bottles[3].label() == "Develop (batch 2)" and shelf.bottles[3].earlier_rolls == 0
}

test "a retired bottle can't be chosen, even after it's edited" {
  var shelf = two_developers_and_a_fixer()
  shelf.retire(2, mixes_fresh: false)
  shelf.edit_bottle(2, bottle_of(:fix))
  shelf.choose(:fix, 2)
  expect shelf.chosen.get(:fix) is none
}
