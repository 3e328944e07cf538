import ./samples { round_recipe }

test "deleting the chosen table chooses the first that's left" {
  (deleted, chosen) = each(("tri-x", "hp5"), ("delta", "tri-x"))
  var setup = Setup { tank: Tank { volume: 600, reels: 2 } }
  for id in ["tri-x", "hp5", "acros", "delta"] { setup.save_recipe(id, round_recipe()) }
  setup.recipe_id = deleted
  setup.delete_recipe(deleted)
  expect setup.recipe_id == chosen
}
