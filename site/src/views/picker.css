label { color: var(--muted-foreground); font-size: 0.85rem }

label :global(select) {
  width: 100%;
  min-width: 0;
  padding-inline: 0.5rem 1.6rem;
  color: var(--foreground);
  text-overflow: ellipsis;
}
