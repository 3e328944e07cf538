.bottle { display: grid; grid-template-columns: 5.5rem minmax(0, 1fr); gap: 1rem 1.4rem; align-items: center }
.bottle footer { grid-column: 1 / -1 }

.develop { --liquid: #e8892f }
.stop { --liquid: #e5c64b }
.bleach { --liquid: #b8405e }
.fix { --liquid: #d1523a }
.wash_aid { --liquid: #c9a37a }
.final_rinse { --liquid: #f0b9a0 }

.facts small { color: var(--muted-foreground) }
.used { margin-top: 0.75rem; font-size: 1.15rem; font-weight: 600 }
.wear { color: var(--amber) }

.glass { fill: #331b10; stroke: #6e4127; stroke-width: 2 }
.liquid, .cap { fill: var(--liquid) }
.sticker { fill: #f3e3cb }
text { fill: #241003; text-anchor: middle }
