figure { margin: 0 }
figcaption { color: var(--muted-foreground); font-size: 0.9rem; text-align: center }
rect { fill: #ffa94d14 }
polyline { fill: none; stroke: var(--amber); stroke-width: 3; stroke-linejoin: round }
circle { fill: var(--amber) }
.to-come { stroke: var(--muted-foreground); stroke-width: 2; stroke-dasharray: 3 5 }
