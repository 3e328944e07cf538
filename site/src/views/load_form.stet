// What's in the tank, and which bottles it will meet.
import icons { Icon }
import ../rules/bath { Bath }
import ../rules/run { Run }
import ../rules/shelf { BottleId }
import ../state/keys
import ../state/saved

pub view LoadForm() {
  live setup = saved.room.setup

  <div class="load">
    <label class="film">
      "Film and developer"
      <select
        on.keydown={keys.hear_from(:loading_list, event)}
        value={@setup.recipe_id}
        on.change={saved.change(room => room.setup.recipe_id = copy value)}
      >
        for id, recipe in @setup.recipes { <option value={id}>{recipe.name}</option> }
      </select>
    </label>
    <label>
      "Rolls in tank"
      <select
        on.keydown={keys.hear_from(:loading_list, event)}
        value={@setup.rolls_in_tank()}
        on.change={saved.change(room => room.setup.rolls = value)}
      >
        for count in 1..=@setup.tank.reels { <option value={count}>{count}</option> }
      </select>
    </label>
    if @setup.recipe() is some(recipe) {
      for bath in recipe.baths.chemicals() {
        <BottlePicker field={:loading_list} bath={bath} chosen={saved.room.shelf.chosen.get(bath)}/>
      }
    }
  </div>
}

pub view BottlePicker(field: keys.Field, bath: Bath, chosen: BottleId?, is_poured: Bool = false) {
  live shelf = saved.room.shelf

  <label>
    "{bath.title} in"
    <select
      on.keydown={keys.hear_from(field, event)}
      disabled={is_poured}
      value={chosen}
      on.change={saved.change(room => room.choose_bottle(bath, value))}
    >
      for id in @shelf.bottles_of(bath) { <option value={id}>{@shelf.bottles[id].label()}</option> }
      <option value="">"One use"</option>
    </select>
  </label>
}

// These warn her and don't stop her, since she knows her chemicals best.
pub view BottleWarnings(run: Run) {
  live plan = run.plan

  // A bottle that has been poured already has this run's rolls.
  for bath in @plan.recipe.baths.chemicals().filter(bath => run.awaits(bath)) {
    source = @plan.source(bath) else continue
    bottle = saved.room.shelf.bottles[source.bottle]
    total = saved.room.rolls_used(source.bottle) + @plan.rolls
    if total > bottle.capacity {
      <Warning text="This would be roll {total} for {source.label}, which lasts for {bottle.capacity}."/>
    }
    if bottle.volume < @plan.volume {
      <Warning text="{source.label} holds {bottle.volume} ml, and your tank needs {@plan.volume} ml."/>
    }
  }
}

view Warning(text: Str) {
  <p class="flag" role="alert"><Icon name={icons.flask_conical}/>{text}</p>
}
