// Her own words about a run, which are saved as she types.
import ../state/saved

pub view NoteField(index: Size) {
  <label>
    "Note"
    <input
      placeholder="What's on it, and how it came out"
      value={saved.room.notes.get(index) else ""}
      on.input={save_note(index, value)}
    />
  </label>
}

fn save_note(index: Size, note: Str) { saved.change(room => room.notes[index] = note) }
