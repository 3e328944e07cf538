.thermometer { display: grid }
.reading { display: flex; gap: 0.6rem; align-items: center }
.reading label { flex: 1 }
.reading span { color: var(--muted-foreground); font-size: 1.5rem }

input { width: 7.5rem; height: 3.3rem; font-size: 2.1rem; font-weight: 700; text-align: center }

/* The line keeps its height when it's empty, so that the buttons don't move under a finger. */
small { min-height: 1.4rem; color: var(--amber); text-align: end }

.nudges { display: grid; grid-template-columns: repeat(4, 1fr); gap: 0.4rem }
.nudges button { height: 3.3rem; padding: 0; font-size: 1.2rem; touch-action: manipulation }

/* On a phone that's on its side, it shares a narrow column with the key. */
@media (height < 34rem) and (36rem <= width < 62rem) {
  .reading { gap: 0.3rem }
  .reading label { font-size: 0.8rem; line-height: 1.25 }
  .reading span { font-size: 1rem }
  input { width: 5.5rem; height: 2.75rem; padding-inline: 0.2rem; font-size: 1.7rem }
  small { min-height: 1.1rem; font-size: 0.7rem }
  .nudges button { height: 2.75rem; font-size: 1rem }
}
