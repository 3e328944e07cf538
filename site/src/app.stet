import ./views/timer_screen { TimerScreen }

view Page() {
  <div class="page dark">
    <header class="masthead">
      <h1>"Darkroom Timer"</h1>
    </header>
    <main><TimerScreen/></main>
  </div>
}
