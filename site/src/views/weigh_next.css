section { align-self: start }
ol { margin: 0; padding: 0; list-style: none; counter-reset: rank }
ol:empty { display: none }

li {
  position: relative;
  display: grid;
  gap: 0.2rem;
  margin: 0;
  padding: 0.7rem 0 0.8rem 2.1rem;
  border-top: 1px solid var(--rule);
  counter-increment: rank;
  overflow-wrap: anywhere;
}

li::before {
  content: counter(rank);
  position: absolute;
  top: 0.65rem;
  left: 0;
  width: 1.5rem;
  border-radius: 50%;
  background: #f1b722;
  color: #1b1712;
  font-size: 0.8rem;
  font-weight: 700;
  line-height: 1.5rem;
  text-align: center;
}

h3 { font-size: 1.05rem }
.reason { color: var(--muted-foreground); font-size: 0.88rem }
.urgent { color: var(--dearer) }
form { display: flex; flex-direction: row; gap: 0.4rem; margin-top: 0.25rem }
.input { flex: 0 1 8rem }
