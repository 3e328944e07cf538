// The lists that she chooses from on the timer, before a run or during one.
import ../rules/bath { Bath }
import ../rules/shelf { BottleId }
import ../state/keys
import ../state/saved

// Gives the `select` in it a title, and the look that all these lists share.
pub view Picker(title: Str, children: view(), ...label) {<label ...>{title} children()</label>}

pub view BottlePicker(field: keys.Field, bath: Bath, chosen: BottleId?, is_poured: Bool = false) {
  live shelf = saved.room.shelf

  <Picker title="{bath.title} in">
    <select
      on.keydown={keys.hear_from(field, event)}
      disabled={is_poured}
      value={chosen}
      on.change={saved.change(room => room.choose_bottle(bath, value))}
    >
      for id in @shelf.bottles_of(bath) { <option value={id}>{@shelf.bottles[id].label()}</option> }
      <option value="">"One use"</option>
    </select>
  </Picker>
}
