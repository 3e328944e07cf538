.thermometer { display: grid }
.reading { display: flex; gap: 0.6rem; align-items: center }
.reading label { flex: 1 }
.reading span { color: var(--muted-foreground); font-size: 1.5rem }

input { width: 7.5rem; height: 3.3rem; font-size: 2.1rem; font-weight: 700; text-align: center }

/* The line keeps its height when it's empty, so that the buttons don't move under a finger. */
small { min-height: 1.4rem; color: var(--amber); text-align: end }

.nudges { display: grid; grid-template-columns: repeat(4, 1fr); gap: 0.4rem }
.nudges button { height: 3.3rem; padding: 0; font-size: 1.2rem; touch-action: manipulation }
