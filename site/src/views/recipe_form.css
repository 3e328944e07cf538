.rows { display: grid; grid-template-columns: 1fr 1fr auto; gap: 0.35rem 0.75rem }
.rows input { width: 100%; min-width: 0 }
.rows .last { grid-column: span 2 }

.baths { display: grid; gap: 0.35rem }
.baths > button { justify-self: start }
.bath { display: grid; flex: 1; grid-template-columns: minmax(0, 3fr) minmax(0, 2fr) auto; gap: 0.5rem; align-items: center }
.bath :is(input, select) { width: 100%; min-width: 0 }

/* A long list scrolls, and Enter saves from anywhere in it. */
[role="alert"] { position: sticky; bottom: 0 }
