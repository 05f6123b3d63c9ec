.start { align-items: start }
.start ol { margin: 0 }
.method { display: grid; grid-template-columns: repeat(auto-fit, minmax(16rem, 1fr)); gap: 1rem 2.5rem; margin-top: 2rem; padding-inline: 0.3rem }
.method h2 { margin: 0 0 0.2rem; font-size: 1.05rem }
.method p { margin: 0; color: var(--muted-foreground) }
