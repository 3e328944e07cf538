.load { display: grid; grid-template-columns: repeat(3, minmax(0, 1fr)); gap: 0.6rem; margin-block: 0.5rem }
.film { grid-column: span 2 }
