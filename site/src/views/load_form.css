.load { display: grid; grid-template-columns: repeat(3, minmax(0, 1fr)); gap: 0.6rem; margin-block: 0.5rem }
.film { grid-column: span 2 }
label { color: var(--muted-foreground); font-size: 0.85rem }
select { width: 100%; min-width: 0; padding-inline: 0.5rem 1.6rem; color: var(--foreground); text-overflow: ellipsis }
