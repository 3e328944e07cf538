svg { flex: none; width: var(--dial-size) }
.line { fill: none; stroke: var(--muted-foreground) }
.film { fill: #8a4522 }
.sprockets { stroke: var(--background); stroke-width: 3; stroke-dasharray: 2.2 2.8 }
.sky { fill: #3a1b10 }
.sun { fill: #0b0504 }
.hills { fill: var(--amber) }
.peg { fill: #f3e3cb }
