polyline { fill: none; stroke: var(--amber); stroke-width: 2.5 }
circle { fill: var(--card); stroke: var(--amber); stroke-width: 2.5 }

ul { display: grid; grid-template-columns: repeat(auto-fill, minmax(4.3rem, 1fr)); gap: 0.35rem; margin: 0; padding: 0 }
li { display: grid; margin: 0; padding: 0.35rem; border-radius: 0.4rem; background: var(--muted); font-weight: 600; text-align: center }
li small { color: var(--muted-foreground); font-weight: 400 }
.muted p { margin: 0 }
.step { white-space: nowrap }
footer { margin-top: auto }
