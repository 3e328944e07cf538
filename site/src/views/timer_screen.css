.timer-screen {
  display: flex;
  flex: 1;
  flex-direction: column;
  gap: 0.9rem;
}

.bench {
  display: grid;
  flex: 1;
  grid-template-columns: minmax(0, 1fr) 25rem;
  gap: 1rem 2.5rem;
  align-items: center;
}

.stage {
  display: flex;
  flex-wrap: wrap;
  gap: 0.75rem 2rem;
  align-items: center;
  justify-content: center;
}

.call { display: grid; flex: 1 1 17rem; gap: 0.5rem; min-width: 0; overflow-wrap: anywhere }
.call > * { margin: 0 }
.call > small { color: var(--muted-foreground) }
.call > h2 { color: var(--amber); font-size: clamp(1.8rem, 4.2vw, 3.4rem); line-height: 1.05 }
.call > p { font-size: clamp(1.05rem, 2vw, 1.5rem) }

@media (width < 34rem) {
  .call > :is(small, h2, p) { text-align: center }
}

@media (width < 52rem) {
  .bench { grid-template-columns: minmax(0, 1fr); align-content: start }
}
