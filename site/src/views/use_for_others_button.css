button { min-height: 2.75rem; margin-bottom: 0.25rem; white-space: nowrap }
