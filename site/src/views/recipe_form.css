.rows { display: grid; grid-template-columns: 1fr 1fr auto; gap: 0.35rem 0.75rem }
.rows input { width: 100%; min-width: 0 }
.rows .last { grid-column: span 2 }
