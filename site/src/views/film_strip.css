.film-strip {
  --sprockets: linear-gradient(90deg, transparent 25%, var(--background) 0 75%, transparent 0);
  --frame: minmax(min(6.5rem, 22%), 1fr);
  display: grid;
  grid-auto-columns: var(--frame);
  grid-auto-flow: column;
  gap: 0.35rem;
  margin: 0;
  padding: 17px 0.35rem;
  border-radius: 0.3rem;
  background:
    var(--sprockets) 0 5px / 20px 7px repeat-x,
    var(--sprockets) 0 calc(100% - 5px) / 20px 7px repeat-x,
    #43251a;
  list-style: none;
  overflow-x: auto;
  scroll-snap-type: x mandatory;
  scrollbar-width: thin;
}

.wrapped { grid-auto-flow: row; grid-template-columns: repeat(auto-fit, var(--frame)) }

/* A strip that's too long for the window winds on to the only frame that it can snap to. */
[aria-current="true"] { scroll-snap-align: center }

li {
  display: flex;
  flex-wrap: wrap;
  place-content: start space-between;
  align-items: baseline;
  padding: 0.45rem clamp(0.4rem, 1.5vw, 1rem);
  border-radius: 0.2rem;
  background: #190e0b;
}

span {
  font-size: 0.75rem;
  font-weight: 600;
  letter-spacing: 0.1em;
  text-transform: uppercase;
}

strong { font-size: 1.4rem; line-height: 1.2 }
small { width: 100%; color: var(--muted-foreground); line-height: 1.25; overflow-wrap: anywhere }

.drained { background: #2a1812; color: var(--muted-foreground) }
[aria-current="true"] { background: var(--safelight); color: #fff4e8 }
[aria-current="true"] small { color: inherit }

.long li { padding-inline: 0.4rem }
.long span { width: 100%; letter-spacing: 0.03em }
.long small { font-size: 0.7rem }

@media (width < 44rem) or (height < 34rem) {
  span { width: 100%; letter-spacing: 0.03em }
  small { font-size: 0.7rem }
}

/* In a short window, the clock's flag takes some of its room from the strip. */
@media (height < 50rem) {
  :global(.clock-flag ~ *) .film-strip { padding-block: 0.2rem; background: none }
  :global(.clock-flag ~ *) li { padding-block: 0.1rem }
  :global(.clock-flag ~ *) small { display: none }
}

/* On a phone that's on its side, any flag above the strip takes the place of its sprockets. */
@media (height < 34rem) {
  :global(.flag ~ *) .film-strip { padding-block: 0.2rem; background: none }
}
