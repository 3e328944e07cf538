// The dialog in which a bottle is added or edited.
import widgets/dialog
import ../rules/bath { Bath, chemicals }
import ../rules/shelf { Bottle, BottleId, Capacity, EarlierRolls, Milliliters }
import ../rules/wear { PercentPerRoll }
import ../state/saved

// `id` is none for a new bottle.
pub view BottleForm(id: BottleId?, on.close) {
  live before = id.map(known => saved.room.shelf.bottles[known])
  live title = if id is none { "New bottle" } else { "Edit bottle" }

  var name: Text = @before?.name else ""
  var bath: Bath = @before?.bath else :develop
  var volume: Milliliters? = @before?.volume else 1000
  var capacity: Capacity? = @before?.capacity
  var percent: PercentPerRoll? = @before?.percent_per_roll
  var earlier_rolls: EarlierRolls? = @before?.earlier_rolls else 0

  fn save() {
    bottle = Bottle {
      name: @name.trim(),
      bath: @bath,
      volume: @volume else return,
      capacity: @capacity else return,
      percent_per_roll: @percent else return,
      earlier_rolls: @earlier_rolls else return,
    }

    match id {
      some(known) => saved.change(room => room.edit_bottle(known, bottle))
      none => saved.change(room => room.add_bottle(bottle))
    }

    on.close()
  }

  <dialog.AlertDialog aria-label={@title} on.close={on.close()}>
    <form on.submit={save()}>
      <h2>{@title}</h2>
      <label>"Name" <input required pattern=`.*\S.*` value={edit @name}/></label>
      <div class="fields">
        <label>
          "Chemical"
          <select disabled={id is not none} value={edit @bath}>
            for choice in chemicals { <option value={choice.name}>{choice.liquid}</option> }
          </select>
        </label>
        <label>"Volume in ml" <input required inputmode="numeric" value={edit @volume}/></label>
      </div>
      <div class="fields">
        <label>"Rolls it lasts" <input required inputmode="numeric" value={edit @capacity}/></label>
        <label>
          "% longer per roll" <input required inputmode="numeric" value={edit @percent}/>
        </label>
      </div>
      <label>
        "Rolls that aren't in the log"
        <input required inputmode="numeric" value={edit @earlier_rolls}/>
      </label>
      <p class="muted">
        "At 10% longer per roll, a bottle that has done three rolls adds 30% to its bath's time."
      </p>
      <footer>
        <button type="button" on.click={on.close()}>"Cancel"</button>
        <button class="primary">"Save"</button>
      </footer>
    </form>
  </dialog.AlertDialog>
}
