// What's in the tank, and which bottles it will meet.
import ../state/keys
import ../state/saved
import ./picker { BottlePicker, Picker }

pub view LoadForm() {
  live setup = saved.room.setup

  <div class="load">
    <Picker class="film" title="Film and developer">
      <select
        on.keydown={keys.hear_from(:loading_list, event)}
        value={@setup.recipe_id}
        on.change={saved.change(room => room.setup.recipe_id = copy value)}
      >
        for id, recipe in @setup.recipes { <option value={id}>{recipe.name}</option> }
      </select>
    </Picker>
    <Picker title="Rolls in tank">
      <select
        on.keydown={keys.hear_from(:loading_list, event)}
        value={@setup.rolls_in_tank()}
        on.change={saved.change(room => room.setup.rolls = value)}
      >
        for count in 1..=@setup.tank.reels { <option value={count}>{count}</option> }
      </select>
    </Picker>
    if @setup.recipe() is some(recipe) {
      for bath in recipe.baths.chemicals() {
        <BottlePicker field={:loading_list} bath={bath} chosen={saved.room.shelf.chosen.get(bath)}/>
      }
    }
  </div>
}
