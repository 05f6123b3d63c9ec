.cause-tags { --cause: var(--tags) }
.cause-measures { --cause: var(--measures) }
.cause-corrections { --cause: var(--corrections) }

.causes { display: grid; grid-template-columns: repeat(4, 1fr); gap: 0.6rem; margin: 0 }
.causes > div { padding: 0.1rem 0 0.1rem 0.65rem; border-left: 4px solid var(--cause, var(--foreground)) }
dt { color: var(--muted-foreground); font-size: 0.85rem }
dd { margin: 0; font-size: 1.3rem; font-weight: 600 }

.movers { margin: 0; padding: 0; list-style: none }

li {
  display: grid;
  grid-template-columns: minmax(0, 10.5rem) minmax(4rem, 1fr) minmax(3.2rem, auto);
  align-items: center;
  gap: 0.1rem 0.8rem;
  margin: 0;
  padding: 0.6rem 0;
  border-top: 1px solid var(--rule);
}

h3 { display: flex; gap: 0.45rem; font-size: 1.05rem; overflow-wrap: anywhere }
.points { text-align: end }
.story { grid-column: 1 / -1; padding-left: 1.75rem; color: var(--muted-foreground); font-size: 0.88rem; overflow-wrap: anywhere }
.bar { width: 100%; height: 20px; overflow: visible }
rect { fill: var(--cause) }
line { stroke: var(--muted-foreground) }

@media (width < 36rem) {
  .causes { grid-template-columns: 1fr 1fr }
}
