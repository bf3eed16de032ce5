ul { margin: 0; padding: 0; overflow: hidden; list-style: none }
li { display: grid; grid-template-columns: minmax(0, 1fr) 11rem; gap: 0.3rem 0.5rem; padding: 0.65rem 0.85rem }
li + li { border-top: 1px solid var(--border) }
input.identifier, select { width: 100%; min-width: 0 }

.remark {
  display: flex;
  flex-wrap: wrap;
  grid-column: 1 / -1;
  gap: 0.35rem;
  align-items: center;
  margin: 0;
  color: var(--muted-foreground);
  font-size: 0.8rem;
  overflow-wrap: anywhere;
}

.remark code { padding: 0; background: none; color: var(--foreground); font-size: 1em }
.asks span { flex-basis: 100%; color: var(--foreground); font-weight: 600 }
li:has(.asks) { background: light-dark(#fffbeb, #33280f) }
