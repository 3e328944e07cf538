import widgets/dialog
import ./state/keys
import ./views/timer_screen { TimerScreen }

view Page() {
  <div class="page dark" on.keydown={keys.hear(event)}>
    <header class="masthead">
      <h1>"Darkroom Timer"</h1>
    </header>
    <main><TimerScreen/></main>
    <dialog.ConfirmDialog/>
  </div>
}
