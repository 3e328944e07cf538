header { display: flex; gap: 1rem; align-items: center; justify-content: space-between }
header strong { color: var(--amber); font-size: 1.25rem }
.pickers { display: grid; grid-template-columns: repeat(auto-fit, minmax(8rem, 1fr)); gap: 0.6rem }
