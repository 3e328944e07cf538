// The dialog in which a table is typed in.
import icons { Icon }
import widgets/dialog
import ../rules/recipe_draft { Draft, DraftRow }
import ../state/saved

pub view RecipeForm(id: Str, on.close) {
  live before = saved.room.setup.recipes.get(id)
  live title = if @before is none { "New table" } else { "Edit table" }

  var draft = match @before {
    some(recipe) => Draft.from_recipe(recipe, saved.scale)
    none => Draft { scale: saved.scale }
  }

  var complaint = ""

  fn save() {
    recipe = @draft.to_recipe() catch mistake {
      @complaint = mistake.message
      return
    }

    recipe_id = id
    saved.change(room => room.setup.save_recipe(recipe_id, recipe))
    on.close()
  }

  <dialog.AlertDialog aria-label={@title} on.close={on.close()}>
    <form on.submit={save()}>
      <h2>{@title}</h2>
      <label>"Name" <input placeholder="Tri-X in XTOL" value={edit @draft.name}/></label>
      <Rows rows={edit @draft.rows} symbol={@draft.scale.symbol}/>
      <div class="fields">
        <label>"Agitate first (s)" <input inputmode="numeric" value={edit @draft.first}/></label>
        <label>"Then for (s)" <input inputmode="numeric" value={edit @draft.burst}/></label>
        <label>"Every (s)" <input inputmode="numeric" value={edit @draft.interval}/></label>
      </div>
      <div class="fields">
        for index in 1..@draft.baths.size {
          <label>
            "{@draft.baths[index].bath.title} (m:ss)" <input value={edit @draft.baths[index].time}/>
          </label>
        }
      </div>
      if not @complaint.is_empty() { <p class="flag" role="alert">{@complaint}</p> }
      <footer>
        <button type="button" on.click={on.close()}>"Cancel"</button>
        <button class="primary">"Save"</button>
      </footer>
    </form>
  </dialog.AlertDialog>
}

view Rows(edit rows: List<DraftRow>, symbol: Str) {
  <div class="rows">
    <span>"Temperature ({symbol})"</span>
    <span class="last">"Time when fresh (m:ss)"</span>
    for index in 0..@rows.size {
      <input
        aria-label="Temperature {index + 1}"
        inputmode="decimal"
        value={edit @rows[index].temperature}
      />
      <input aria-label="Time {index + 1}" value={edit @rows[index].time}/>
      <button
        type="button"
        class="ghost icon"
        aria-label="Remove row {index + 1}"
        on.click={_ = @rows.remove(index)}
      >
        <Icon name={icons.x}/>
      </button>
    }
    <button type="button" class="small" on.click={@rows.push(DraftRow {})}>"Add a row"</button>
  </div>
}
