.timer-screen {
  display: flex;
  flex: 1;
  flex-direction: column;
  gap: 0.6rem;
}

/* The bench hangs from the top, so that a flag below it never moves a button under her finger. */
.bench {
  display: grid;
  grid-template-columns: minmax(0, 1fr) 23rem;
  gap: 0.6rem 2rem;
  align-items: center;
  padding-top: max(0rem, (100dvh - 46rem) / 4);
}

.stage { display: flex; gap: 2rem; align-items: center }

.call { display: grid; flex: 1; gap: 0.6rem; min-width: 0; overflow-wrap: anywhere }
.call > * { margin: 0 }
.call > small { color: var(--muted-foreground) }
.call > h2 { color: var(--amber); font-size: 2rem; line-height: 1.05 }
.begun .call > h2 { font-size: clamp(1.6rem, 4.4vw, 3.6rem) }
.call > p { font-size: clamp(1rem, 2vw, 1.5rem) }

/* A long table's name is cut short, and leaves the rolls on its line. */
.tankful { min-width: 0; white-space: nowrap }
.tankful .shortened { max-width: calc(100% - 4.5em) }

/* The key and the flags stay in sight however the page is scrolled. */
.dock {
  position: sticky;
  bottom: 0;
  display: grid;
  gap: 0.6rem;
  margin-top: auto;
  padding-block: 0.4rem;
  background: var(--background);
}

@media (width < 62rem) {
  .bench { grid-template-columns: minmax(0, 1fr); padding-top: 0 }
}

@media (width < 36rem) {
  .stage { gap: 0.8rem }
  .begun { min-height: 12.5rem }
  .stage:not(.begun) :global(.dial) { display: none }
  .call { font-size: 0.85rem }
}

/* On a phone, the call is set close, to leave room for the whole of a bottle's name. The small
   buttons share a row, except upright, where only a short call has three. */
@media (width < 36rem) or (height < 34rem) {
  .call { gap: 0.3rem }
  .call > p { line-height: 1.2 }
  .call .row { --gap: 0.3rem }
  .call .row > :global(button) { padding-inline: 0.35rem; font-size: 0.8rem }
}

@media (height < 44rem) {
  .bench { align-items: start }
}

/* A phone on its side has no room for the key below the dial, so it goes beside it. */
@media (height < 34rem) and (width >= 36rem) {
  .timer-screen {
    --dial-size: 9.5rem;
    display: grid;
    grid-template: auto 1fr / minmax(0, 1fr) 13rem;
  }

  .stage { gap: 0.8rem; align-items: start }
  .begun .call > h2 { font-size: clamp(1.5rem, 3.3vw, 3.6rem) }
  .stage:not(.begun) :global(.dial) { display: none }
  .dock { grid-area: 1 / 2 / 3 }
}

/* Nor has it room for the thermometer there, so that goes above the key. */
@media (height < 34rem) and (36rem <= width < 62rem) {
  .timer-screen { grid-template-rows: auto auto 1fr }
  .bench, .card { display: contents }
  .stage { grid-area: 2 / 1 }
  .card :global(.thermometer) { grid-area: 1 / 2 / 3; align-self: start }
  .card :global(.drift) { grid-area: 3 / 1 }
  .dock { grid-row-end: 4; gap: 0.3rem }
}
