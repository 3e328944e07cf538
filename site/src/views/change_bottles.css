.bottle-choices { width: 40rem; max-width: calc(100vw - 1rem); padding: 1rem }
.choices { display: grid; gap: 0.6rem }
.pickers { display: grid; grid-template-columns: repeat(auto-fit, minmax(8rem, 1fr)); gap: inherit }

/* The call stays in sight while she scrolls through the warnings. */
header {
  position: sticky;
  top: -1rem;
  z-index: 1;
  display: flex;
  gap: 1rem;
  align-items: center;
  justify-content: space-between;
  background: var(--popover);
}

hgroup { overflow-wrap: anywhere }
strong { color: var(--amber); font-size: 1.25rem }
