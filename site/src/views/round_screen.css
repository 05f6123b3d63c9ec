.round { display: grid; grid-template-columns: minmax(0, 1fr); gap: 0.8rem }

.progress {
  position: sticky;
  top: 0;
  z-index: 2;
  display: flex;
  flex-wrap: wrap;
  align-items: center;
  justify-content: space-between;
  gap: 0 1.5rem;
  padding: 0.5rem 0.2rem;
  background: var(--paper);
}

.progress label { display: flex; flex: 0 1 24rem; align-items: center; gap: 0.8rem; white-space: nowrap }
progress { flex: 1; min-width: 3rem }
.progress p { margin: 0 }
.index { font: 700 1.4rem var(--font-heading) }

.sheet { gap: 0.5rem; padding-block: 0.8rem 0.3rem }
h2 { overflow-wrap: anywhere }
ul { margin: 0; padding: 0; list-style: none }
