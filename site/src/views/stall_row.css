.stall {
  display: grid;
  grid-template:
    "seller price measure weight shortcuts result menu" minmax(2.6rem, auto)
    ". remarks remarks remarks remarks remarks remarks" auto
    / minmax(6rem, 1fr) 9.5rem 10.5rem 8rem auto 15rem 2.3rem;
  align-items: center;
  column-gap: 0.6rem;
  margin: 0;
  padding: 0.45rem 0;
  border-top: 1px solid var(--rule);
}

h3 { display: flex; grid-area: seller; align-items: center; gap: 0.5rem; font: 600 1rem var(--font-sans); overflow-wrap: anywhere }

/* The ring fills once the stall has been visited. */
h3::before { content: ""; flex: none; box-sizing: border-box; width: 12px; height: 12px; border: 2px solid var(--input); border-radius: 50% }
.visited h3::before { border-color: var(--cheaper); background: var(--cheaper) }

.price { grid-area: price }
.measure { grid-area: measure; width: 100%; min-width: 0 }
.weight { grid-area: weight }
.shortcuts { grid-area: shortcuts; justify-self: start }
.result { grid-area: result; min-width: 0; padding-left: 0.4rem }
.more { grid-area: menu }
.remarks { display: grid; grid-area: remarks; grid-template-columns: subgrid }
.remarks > :global(*) { grid-column: 1 / -1 }
.remarks > :global(.for-others) { grid-column-start: weight }
.input { min-width: 0 }
.weight.due { background: var(--warning-soft) }

/* A closed week is there to be read. */
.input, select:disabled, [aria-pressed=true]:disabled { opacity: 1 }
.input:has(:global(:disabled)), select:disabled { border-color: var(--rule); background-color: var(--paper) }

@media (width < 68rem) {
  .stall {
    grid-template:
      "seller result result menu" minmax(2.6rem, auto)
      "price price measure measure"
      "weight weight shortcuts shortcuts"
      "remarks remarks remarks remarks"
      / minmax(6.4rem, 1fr) 1.4rem minmax(0, 1.5fr) 2.3rem;
    gap: 0.4rem 0.5rem;
  }

  .result { padding: 0; text-align: end }
  .shortcuts { justify-self: stretch }
  .shortcuts button { flex: 1; padding-inline: 0.3rem }
}

@media (42rem <= width < 68rem) {
  .stall {
    grid-template:
      "seller seller result result menu" minmax(2.6rem, auto)
      "price measure weight shortcuts shortcuts"
      "remarks remarks remarks remarks remarks"
      / minmax(0, 1fr) minmax(0, 1.1fr) minmax(0, 0.9fr) minmax(0, 1fr) 2.3rem;
  }
}
