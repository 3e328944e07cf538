.dial {
  --glow: #e8502a;
  container-type: inline-size;
  position: relative;
  flex: none;
  width: var(--dial-size);
  aspect-ratio: 1;
  border-radius: 50%;
  background: radial-gradient(closest-side, color-mix(in srgb, var(--glow) 22%, transparent), transparent);
}

.agitate, .pour_out { --glow: var(--amber) }
.overdue { --glow: var(--flag); color: var(--flag) }

.rings { position: absolute; width: 100%; rotate: -90deg; fill: none }
.track { stroke: #33201a; stroke-width: 9 }
.done { stroke: var(--glow); stroke-width: 9 }
.spell { stroke: var(--amber); stroke-width: 4 }

.face {
  position: absolute;
  inset: 0 0 6cqw;
  display: grid;
  place-content: center;
  justify-items: center;
}

[role="timer"] { font-size: 21cqw; font-weight: 700; letter-spacing: -0.03em; line-height: 1.1 }
small { color: var(--muted-foreground); font-size: max(0.8rem, 5cqw) }

.tank { width: 19cqw; fill: var(--glow); transition: rotate 0.5s }
.reel { fill: none; stroke: var(--background); stroke-width: 1.5; stroke-linecap: round }
.pour_out .tank, .overdue .tank { rotate: 115deg }

@media (prefers-reduced-motion: no-preference) {
  /* Four inversions in ten seconds is the usual pace. */
  .agitate .tank { animation: invert 2.5s ease-in-out infinite }
}

@keyframes invert {
  45%, 55% { rotate: 180deg }
}
