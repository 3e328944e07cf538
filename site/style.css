@import "stet/look";

@palette { color: #f59a3e; gray: warm }

/* The page is always dark, in the reds and ambers of a safelight. */
:root {
  color-scheme: dark;
  --background: #120a08;
  --foreground: #f8e7d6;
  --muted-foreground: #c0a08a;
  --card: #1e120e;
  --popover: #1e120e;
  --muted: #2a1a15;
  --border: #3d271e;
  --safelight: #b9311a;
  --amber: #ffa94d;
  --flag: #ff7a66;
  --radius: 0.7rem;
  --font-size: 1rem;
  --font-heading: "Iowan Old Style", "Palatino Linotype", Georgia, serif;
  font-variant-numeric: tabular-nums;
}

.page {
  display: flex;
  flex-direction: column;
  max-width: 76rem;
  min-height: 100dvh;
  margin-inline: auto;
  padding-inline: clamp(0.75rem, 3vw, 2rem);
}

.page > main {
  display: flex;
  flex: 1;
  flex-direction: column;
}

.masthead {
  display: flex;
  flex-wrap: wrap;
  gap: 0.25rem 1rem;
  align-items: center;
  padding-block: 0.8rem;
}

.masthead h1 {
  display: flex;
  flex: 1;
  gap: 0.7rem;
  align-items: center;
  font-size: 1.5rem;
  white-space: nowrap;
}

.masthead h1::before {
  content: "";
  width: 0.9rem;
  height: 0.9rem;
  border-radius: 50%;
  background: #ff5230;
  box-shadow: 0 0 1.1rem 0.3rem #ff3c1a99;
}

.flag {
  display: flex;
  gap: 0.6rem;
  align-items: center;
  padding: 0.5rem 0.9rem;
  border: 1px solid var(--flag);
  border-radius: var(--radius);
  background: #3a120c;
}

.flag svg { flex: none; color: var(--flag) }
