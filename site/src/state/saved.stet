// The darkroom, as the browser keeps it. It's one value, so the log and the shelf can't be saved
// out of step.
import storage
import ../rules/darkroom { Darkroom, read_saved }
import ../rules/starter { example_darkroom }

// This area outlasts a browser that's killed, as one on a phone may be in the middle of a roll.
live slot = storage.slot("darkroom", example_darkroom(), from_text: read_saved, area: :unsent)

// A rehearsal works on a copy, which is thrown away once its run has left the timer.
var scratch: Darkroom? = none

pub live is_rehearsing = @scratch is not none
pub live room: Darkroom = @scratch else @slot.value
pub live is_unreadable: Bool = @slot.is_unreadable
pub live scale = @room.setup.scale

pub fn change(make_change: pure fn(edit Darkroom)) {
  if edit @scratch is some(copied) {
    make_change(edit copied)
    if copied.current() is none { @scratch = none }
  } else {
    @slot.change(make_change)
  }
}

pub fn start_rehearsal(now: Moment) {
  @scratch = @slot.value
  change(copied => copied.begin(now))
}

pub fn end_rehearsal() { @scratch = none }
