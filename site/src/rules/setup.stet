// What the photographer has set out for her next run, apart from the bottles.
import json { Json }
import ./recipe { Recipe }
import ./run { RollCount }
import ./shelf { Milliliters }
import ./temperature { Scale, Temperature, room_temperature }

pub data Tank is Json { volume: Milliliters, reels: RollCount }

// `recipe_id` is the chosen recipe's key, and `temperature` is the latest reading.
pub data Setup is Json {
  tank: Tank,
  recipes: Map<Text, Recipe> = Map(),
  recipe_id: Text = "",
  rolls: RollCount = 1,
  temperature: Temperature = room_temperature,
  scale: Scale = :celsius,
}

pub fn Setup.recipe(self) -> Recipe? { @recipes.get(@recipe_id) }

pub fn Setup.rolls_in_tank(self) -> RollCount { min(@rolls, @tank.reels) }

// A new recipe becomes the chosen one.
pub fn Setup.save_recipe(edit self, id: Str, recipe: Recipe) {
  claim @recipes.get(id) == recipe
  claim every other, kept in old @recipes { other == id or @recipes.get(other) == kept }
  claim if (old @recipes).has(id) { @recipe_id == old @recipe_id } else { @recipe_id == id }

  if not @recipes.has(id) { @recipe_id = id }
  @recipes[id] = recipe
}

pub fn Setup.delete_recipe(edit self, id: Str) {
  claim not @recipes.has(id)
  claim every other, kept in old @recipes { other == id or @recipes.get(other) == kept }

  // Tidying up her tables doesn't put the next roll on another film's times.
  claim if old @recipe_id != id { @recipe_id == old @recipe_id }

  @recipes.retain((other, _) => other != id)
  if @recipe_id == id { @recipe_id = @recipes.keys().first() else "" }
}
