.page { --edge: max(clamp(0.7rem, 3vw, 1.5rem), (100% - 74rem) / 2) }

/* A strip of kente: blocks of gold, green and red, with black weft between them. */
.kente {
  height: 12px;
  background:
    repeating-linear-gradient(90deg, transparent 0 44px, #1b1712 44px 47px, #f1b722 47px 50px, #1b1712 50px 53px, #f1b722 53px 56px, #1b1712 56px 60px),
    linear-gradient(transparent 4px, #1b171255 4px 8px, transparent 8px),
    repeating-linear-gradient(90deg, #f1b722 0 60px, #1d7a4a 60px 120px, #f1b722 120px 180px, #c9331f 180px 240px);
}

.masthead { display: flex; align-items: center; gap: 0.8rem; padding: 1.1rem var(--edge) 0.5rem }
.masthead hgroup { flex: 1; min-width: 0; overflow-wrap: anywhere }
.masthead h1 { font-size: clamp(1.1rem, 4vw, 1.6rem); line-height: 1.15 }
.tools { display: flex; gap: 0.1rem }
.masthead p { margin: 0 }

.bar {
  display: flex;
  flex-wrap: wrap;
  align-items: center;
  justify-content: space-between;
  gap: 0.6rem 1.5rem;
  padding: 0.5rem var(--edge);
}

main { display: flex; flex-direction: column; gap: 1rem; padding: 0.5rem var(--edge) 4rem }
.bar :global([role=tab]) { padding-inline: 0.5rem; font: 600 1.1rem var(--font-heading) }
.weeks { display: flex; gap: 0.6rem }

@media (width < 44rem) {
  .bar > :global(*), .weeks > :global(:first-child) { flex: 1 1 100%; min-width: 0 }
  .bar :global([role=tablist]) { gap: 0 }
  .bar :global([role=tab]) { flex: 1; justify-content: center; padding-inline: 0.2rem; font-size: 1rem }
}
