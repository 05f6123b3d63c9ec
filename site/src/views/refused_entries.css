.refused {
  display: flex;
  align-items: baseline;
  justify-content: space-between;
  gap: 0.8rem;
  padding: 0.6rem 0.9rem;
  border-radius: var(--radius);
  background: var(--destructive-soft);
}

.refused p { margin: 0; color: var(--foreground); font-size: 1rem }
