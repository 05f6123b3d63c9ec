.headline { display: flex; flex-wrap: wrap; align-items: end; justify-content: space-between; gap: 0.5rem 2rem }
.reading { display: flex; flex-wrap: wrap; align-items: baseline; gap: 0 0.75rem }
.index { font: 700 3.6rem / 1.1 var(--font-heading); font-variant-numeric: lining-nums tabular-nums }
.change { font-weight: 600 }
.summary { flex: 0 1 18.5rem; padding-bottom: 0.4rem }
.since { font-size: 1.02rem }
.coverage { margin-top: 0.2rem; font-size: 0.85rem }
.by-weight { color: var(--dearer) }
.by-tags { color: var(--tags) }
