// The one key that gets a roll through every bath.
import widgets/shortcuts
import ../rules/calls
import ../state/keys
import ../state/saved
import ../state/timer

pub view BigKey() {
  live label = match timer.current {
    some(run) => calls.answer(calls.call_at(run, timer.now))
    none => "Begin"
  }

  live is_locked = match timer.current {
    some(run) => run.is_locked(timer.now)
    none => saved.room.setup.recipe() is none
  }

  // A disabled button would lose the focus each time that a bath was poured.
  <div>
    <button id="big-key" class="plain" aria-disabled={@is_locked} on.click={timer.press_key()}>
      {@label}
    </button>
    <p class="legend">
      for command in keys.commands key command.label {
        <span><shortcuts.KeyCaps keys={command.keys}/>" {command.label}"</span>
      }
    </p>
  </div>
}
