// Strips of film on a drying line, for the end of a run.

pub view Negatives() {
  <svg viewBox="0 0 200 200" role="img" aria-label="Negatives drying on a line">
    <path class="line" d="M0 12Q100 28 200 12"/>
    <Strip x={22} frames={3}/>
    <Strip x={79} frames={4}/>
    <Strip x={136} frames={2}/>
  </svg>
}

view Strip(x: Int, frames: Int) {
  live length = frames * 40 + 14

  <g transform="translate({x} 24)">
    <rect class="film" width="42" height={@length} rx="1.5"/>
    <path class="sprockets" d="M4 3V{@length}M38 3V{@length}"/>
    for frame in 0..frames {
      <g transform="translate(8 {12 + frame * 40})">
        <rect class="sky" width="26" height="37"/>
        <circle class="sun" cx={6 + frame * 5} cy={14 - frame * 2} r="3.5"/>
        <path class="hills" d="M0 37V29L8 {18 + (frame + frames) % 3 * 3}L15 28L20 23L26 30V37z"/>
      </g>
    }
    <rect class="peg" x="18" y="-12" width="6" height="20" rx="1.5"/>
  </g>
}
