@import "stet/look";

@palette { color: #1d6b47; gray: warm }

:root {
  --font-heading: "Iowan Old Style", "Palatino Linotype", Palatino, Georgia, "Liberation Serif", serif;
  --radius: 10px;
  --paper: light-dark(#f8f3e8, #171512);
  --sheet: light-dark(#fffdf8, #211e1a);
  --rule: light-dark(#e6dcc6, #3a352d);
  --dearer: light-dark(#b9301a, #ff8d75);
  --cheaper: light-dark(#1a7048, #6fd3a0);

  /* Each cause of a movement keeps its color wherever it's drawn. */
  --tags: light-dark(#2c5d8f, #7fb0e3);
  --measures: light-dark(#d8432a, #f2705a);
  --corrections: light-dark(#c58a00, #e9b93d);
}

html, body { background: var(--paper) }

h1, h2, h3 { font-family: var(--font-heading); letter-spacing: 0 }

.sheet {
  display: flex;
  flex-direction: column;
  gap: 0.9rem;
  min-width: 0;
  padding: clamp(0.9rem, 2.5vw, 1.4rem);
  border: 1px solid var(--rule);
  border-radius: 14px;
  background: var(--sheet);
  --background: var(--sheet);
}

.sheet :where(h2, h3, p) { margin: 0 }
.sheet h2 { font-size: 1.3rem }
.sheet > header { display: flex; flex-wrap: wrap; align-items: center; justify-content: space-between; gap: 0.5rem 1rem }

.figure { font-variant-numeric: tabular-nums; white-space: nowrap }
.dearer { color: var(--dearer) }
.cheaper { color: var(--cheaper) }
.link.danger { color: var(--destructive) }
.caution { color: var(--warning); font-size: 0.88rem }
.problem { color: var(--destructive); font-size: 0.88rem; overflow-wrap: anywhere }

/* A seller has the same color in her product's chart and in the list below it. */
.seller-0 { --seller: var(--measures) }
.seller-1 { --seller: var(--tags) }
.seller-2 { --seller: var(--cheaper) }
.seller-3 { --seller: var(--corrections) }
.seller-4 { --seller: light-dark(#8a4fb0, #c79af0) }
.seller-5 { --seller: light-dark(#6b6257, #b9afa0) }
