.filled b { font-style: italic; font-weight: 400 }
.basis { overflow: hidden; color: var(--muted-foreground); font-size: 0.82rem; text-overflow: ellipsis; white-space: nowrap }
