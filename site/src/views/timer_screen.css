.timer-screen {
  display: flex;
  flex: 1;
  flex-direction: column;
  gap: 0.9rem;
}

.bench {
  display: grid;
  flex: 1;
  grid-template-columns: minmax(0, 1fr) 25rem;
  gap: 1rem 2.5rem;
  align-items: center;
}

@media (width < 52rem) {
  .bench { grid-template-columns: minmax(0, 1fr); align-content: start }
}
