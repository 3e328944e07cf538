// The darkroom, as the browser keeps it. It's one value, so the log and the shelf can't be saved
// out of step.
import storage
import ../rules/darkroom { Darkroom }
import ../rules/starter { example_darkroom }

// This area outlasts a browser that's killed, as one on a phone may be in the middle of a roll.
live slot = storage.slot("darkroom", example_darkroom(), area: :unsent)

pub live room: Darkroom = @slot.value
pub live scale = @room.setup.scale

pub fn change(make_change: pure fn(edit Darkroom)) { @slot.change(make_change) }
