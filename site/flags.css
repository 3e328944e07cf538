/* A flag is a warning on any screen, and `.flags` is the stack of them above the big key. This is
   their compact size, and the queries below say which of them get it. */
:root {
  --compact-flag-padding: 0.2rem;
  --compact-flag-text: 0.85rem;
  --compact-flag-leading: 1.25;
}

.flag {
  display: flex;
  gap: 0.6rem;
  align-items: center;
  margin: 0;
  padding: 0.5rem 0.9rem;
  border: 1px solid var(--flag);
  border-radius: var(--radius);
  background: #3a120c;
  overflow-wrap: anywhere;
}

.flag svg { flex: none; color: var(--flag) }

/* The dock has no room for a second flag, so this one stays in sight at the top. */
.clock-flag { position: sticky; top: 0; z-index: 1; margin-bottom: 0.4rem }
.flag + .clock-flag { margin-top: 0.2rem }

/* Six bottles can raise twelve warnings, which mustn't push the key out of the window. */
.flags { display: grid; gap: inherit; max-height: 50dvh; overflow-y: auto }
.flags:empty { display: none }

/* In a small window, the clock's flag takes its room from all the flags. */
@media (height < 50rem) or (width < 36rem) {
  main:has(> .clock-flag) .flag {
    padding-block: var(--compact-flag-padding);
    font-size: var(--compact-flag-text);
    line-height: var(--compact-flag-leading);
  }
}

/* On a phone, those above the key always have the compact text. */
@media (height < 34rem) or (width < 36rem) {
  .flags { font-size: var(--compact-flag-text); line-height: var(--compact-flag-leading) }
}

/* On its side, the others are compact too, to keep room for a call that has a long name in it. */
@media (height < 34rem) {
  :not(.flags) > .flag {
    padding-block: var(--compact-flag-padding);
    font-size: var(--compact-flag-text);
    line-height: var(--compact-flag-leading);
  }
}

/* Where those above the key share its narrow column with the thermometer, they're smaller still. */
@media (height < 34rem) and (36rem <= width < 62rem) {
  .flags { font-size: 0.8rem }
  .flags .flag { padding: var(--compact-flag-padding) 0.4rem }
  .flags svg { display: none }

  /* Up to three warnings have to fit, though each has a long name in it. */
  .flags:has(> :nth-child(2)) { gap: 0.15rem; font-size: 0.7rem; line-height: 1.1 }
}
