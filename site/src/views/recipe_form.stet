// The dialog in which a table is typed in.
import icons { Icon }
import extra/sortable { Sortable }
import widgets/dialog
import ../rules/bath { Bath }
import ../rules/recipe_draft { Draft, DraftBath, DraftRow }
import ../state/saved

pub view RecipeForm(id: Str, on.close) {
  live before = saved.room.setup.recipes.get(id)
  live title = if @before is none { "New table" } else { "Edit table" }

  var draft = match @before {
    some(recipe) => Draft.from_recipe(recipe, saved.scale)
    none => Draft { scale: saved.scale }
  }

  var complaint = ""

  fn save() {
    recipe = @draft.to_recipe() catch mistake {
      @complaint = mistake.message
      return
    }

    recipe_id = id
    saved.change(room => room.setup.save_recipe(recipe_id, recipe))
    on.close()
  }

  <dialog.AlertDialog aria-label={@title} on.close={on.close()}>
    <form on.submit={save()}>
      <h2>{@title}</h2>
      <label>"Name" <input placeholder="Tri-X in XTOL" value={edit @draft.name}/></label>
      <Rows rows={edit @draft.rows} symbol={@draft.scale.symbol}/>
      <div class="fields">
        <label>"Agitate first (s)" <input inputmode="numeric" value={edit @draft.first}/></label>
        <label>"Then for (s)" <input inputmode="numeric" value={edit @draft.burst}/></label>
        <label>"Every (s)" <input inputmode="numeric" value={edit @draft.interval}/></label>
      </div>
      <Baths baths={edit @draft.baths}/>
      if not @complaint.is_empty() { <p class="flag" role="alert">{@complaint}</p> }
      <footer>
        <button type="button" on.click={on.close()}>"Cancel"</button>
        <button class="primary">"Save"</button>
      </footer>
    </form>
  </dialog.AlertDialog>
}

view Rows(edit rows: List<DraftRow>, symbol: Str) {
  <div class="rows">
    <span>"Temperature ({symbol})"</span>
    <span class="last">"Time when fresh (m:ss)"</span>
    for index in 0..@rows.size {
      <input
        aria-label="Temperature {index + 1}"
        inputmode="decimal"
        value={edit @rows[index].temperature}
      />
      <input aria-label="Time {index + 1}" value={edit @rows[index].time}/>
      <button
        type="button"
        class="ghost icon"
        aria-label="Remove row {index + 1}"
        on.click={_ = @rows.remove(index)}
      >
        <Icon name={icons.x}/>
      </button>
    }
    <button type="button" class="small" on.click={@rows.push(DraftRow {})}>"Add a row"</button>
  </div>
}

// The list may break any rule while she works on it, since it's checked when it's saved.
view Baths(edit baths: List<DraftBath>) {
  fn add_bath() {
    id = (@baths.map(other => other.id).max() else 0) + 1
    @baths.push(DraftBath { id, bath: :wash })
  }

  <div class="baths">
    <span>"Baths in order, and their times when fresh (m:ss)"</span>
    <Sortable
      items={@baths}
      id={item => item.id}
      name={item => item.bath.title}
      label="Baths"
      by_handle_only
      on.move={value.apply(edit @baths, item => item.id)}
    >
      view row(item) {
        index = @baths.find_where(other => other.id == item.id) else return
        <div class="bath">
          <select aria-label="Bath {index + 1}" value={edit @baths[index].bath}>
            for choice in Bath.all { <option value={choice.name}>{choice.title}</option> }
          </select>
          if item.bath == :develop {
            <small class="muted">"By the rows"</small>
          } else {
            <input aria-label="Time of bath {index + 1}" value={edit @baths[index].time}/>
          }
          <button
            type="button"
            class="ghost icon"
            aria-label="Remove bath {index + 1}"
            on.click={_ = @baths.remove(index)}
          >
            <Icon name={icons.x}/>
          </button>
        </div>
      }
    </Sortable>
    <button type="button" class="small" on.click={add_bath()}>"Add a bath"</button>
  </div>
}
