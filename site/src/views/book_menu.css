.notice { display: flex; flex-wrap: wrap; gap: 0 0.6rem; margin: 0; color: var(--muted-foreground) }
.trouble { padding: 0.6rem 0.9rem; border-radius: var(--radius); background: var(--destructive-soft); color: var(--foreground) }
