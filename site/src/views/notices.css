.notice { display: flex; flex-wrap: wrap; gap: 0 0.6rem; margin: 0; color: var(--muted-foreground) }

/* It stays in sight, since a save can fail at the far end of the round. */
.trouble {
  position: sticky;
  top: 0;
  z-index: 3;
  padding: 0.6rem 0.9rem;
  border-radius: var(--radius);
  background: linear-gradient(var(--destructive-soft) 0 0), var(--paper);
  color: var(--foreground);
}
