.plot { width: 100%; max-height: 11rem; overflow: visible }
text { fill: var(--muted-foreground); font-size: 12px }
line { stroke: var(--border) }
