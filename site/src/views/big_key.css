.legend {
  display: flex;
  gap: 1.5rem;
  justify-content: center;
  margin-top: 1.1rem;
  color: var(--muted-foreground);
  font-size: 0.8rem;
}

@media (hover: none) or (width < 36rem) {
  .legend span { display: none }
}

button {
  display: grid;
  place-content: center;
  width: 100%;
  height: clamp(5.5rem, min(17dvh, 25vw), 12rem);
  border-radius: 1.25rem;
  background: linear-gradient(#ffb55e, #f58a2e);
  box-shadow: 0 0.55rem 0 #9a4a12, 0 0.5rem 2.5rem #f58a2e30;
  color: #241003;
  font: 700 clamp(1.9rem, 5vw, 3.2rem) / 1 var(--font-sans);
  letter-spacing: -0.02em;
  text-align: center;
  text-wrap: balance;
  touch-action: manipulation;
  user-select: none;
  transition: translate 80ms, box-shadow 80ms;
}

button:active {
  translate: 0 0.4rem;
  box-shadow: 0 0.15rem 0 #9a4a12;
}

button[aria-disabled="true"] {
  translate: 0 0.4rem;
  background: #2a1a15;
  box-shadow: 0 0.15rem 0 #000;
  color: var(--muted-foreground);
  opacity: 1;
}

@media (height < 44rem) {
  button { height: 5.5rem }
  .legend span { display: none }
}
