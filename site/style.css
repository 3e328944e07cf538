@import "stet/look";
@import "./flags.css";

@palette { color: #f59a3e; gray: warm }

/* The screen is always dark, in the reds and ambers of a safelight. Only a printout is light. */
:root {
  color-scheme: dark;
  --background: light-dark(#fff, #120a08);
  --foreground: light-dark(#000, #f8e7d6);
  --muted-foreground: light-dark(#000, #c0a08a);
  --card: light-dark(#fff, #1e120e);
  --popover: light-dark(#fff, #1e120e);
  --muted: light-dark(#fff, #2a1a15);
  --secondary: light-dark(#fff, #35211a);
  --accent: light-dark(#fff, #432a20);
  --border: #3d271e;
  --safelight: #b9311a;
  --amber: #ffa94d;
  --flag: #ff7a66;
  --dial-size: clamp(13rem, min(43dvh, 32vw), 23rem);
  --radius: 0.7rem;
  --font-size: 1rem;
  --font-heading: "Iowan Old Style", "Palatino Linotype", Georgia, serif;
  font-variant-numeric: tabular-nums;
}

.page {
  display: flex;
  flex-direction: column;
  max-width: 76rem;
  min-height: 100dvh;
  margin-inline: auto;
  padding-inline: clamp(0.75rem, 3vw, 2rem);
}

.page > main, [role="tabpanel"] {
  display: flex;
  flex: 1;
  flex-direction: column;
}

.masthead {
  display: flex;
  flex-wrap: wrap;
  gap: 0.25rem 1rem;
  align-items: center;
  padding-block: 0.8rem;
}

.masthead h1 {
  display: flex;
  flex: 1;
  gap: 0.7rem;
  align-items: center;
  margin: 0;
  font-size: 1.5rem;
  white-space: nowrap;
}

.masthead h1::before {
  content: "";
  width: 0.9rem;
  height: 0.9rem;
  border-radius: 50%;
  background: #ff5230;
  box-shadow: 0 0 1.1rem 0.3rem #ff3c1a99;
}

/* Stet's notices go just below the tabs, since at the foot they'd cover the big key. */
#notices { inset-block: var(--notice-top, 3.5rem) auto }

/* The clock's flag needs that place, so they go above it, or on a phone, below it. */
body:has(.clock-flag) { --notice-top: 0.5rem }

/* A name that's kept to one line with "…", so that it can't push the call down. */
.shortened {
  display: inline-block;
  max-width: 100%;
  overflow: hidden;
  text-overflow: ellipsis;
  vertical-align: bottom;
  white-space: nowrap;
}

.reminder {
  display: flex;
  flex-wrap: wrap;
  justify-content: space-between;
  padding: 0.7rem 1rem;
  border-radius: var(--radius);
  background: var(--safelight);
  color: #fff4e8;
}

.screen { display: grid; grid-template-columns: minmax(0, 1fr); gap: 1.5rem; padding-block: 1.25rem 3rem }
.screen > header { display: flex; flex-wrap: wrap; gap: 1rem; align-items: center; justify-content: space-between }
.screen h2 { font-size: 1.9rem }
.cards { display: grid; grid-template-columns: repeat(auto-fill, minmax(min(21rem, 100%), 1fr)); gap: 1rem }
.cards h3 { font-size: 1.3rem; overflow-wrap: anywhere }
.fields { display: grid; grid-auto-columns: minmax(0, 1fr); grid-auto-flow: column; gap: 0.75rem; align-items: end }
.fields :is(input, select) { width: 100%; min-width: 0 }

/* A phone on its side has to keep room for a call that has a long name in it. */
@media (height < 34rem) {
  body:has(.clock-flag) { --notice-top: 0rem }
  .masthead { padding-block: 0.3rem 0.5rem }
}

@media (width < 36rem) {
  :root { --dial-size: 43vw }
  body:has(.clock-flag) { --notice-top: 7.75rem }

  /* Only the safelight is left of the title, which keeps the masthead to one row. */
  .masthead { flex-wrap: nowrap; gap: 0.5rem; padding-block: 0.4rem 0.6rem }
  .masthead h1 { gap: 0; font-size: 0 }
}
