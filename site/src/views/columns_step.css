ul { margin: 0; padding: 0; overflow: hidden; list-style: none }
li { display: grid; grid-template-columns: minmax(0, 1fr) 4.5rem 6rem; gap: 0.3rem 0.5rem; padding: 0.65rem 0.85rem }
li + li { border-top: 1px solid var(--border) }
input.identifier, select { width: 100%; min-width: 0 }
select { grid-column: 2 / -1 }
li > button { align-self: end; justify-self: end; white-space: nowrap }

.left-out { display: flex; grid-column: 1 / 3; gap: 0.5rem; align-items: center; margin: 0; font-size: 0.875rem }
.left-out s { overflow-wrap: anywhere }

.remark {
  display: flex;
  grid-column: 1 / 3;
  gap: 0.35rem;
  align-items: center;
  margin: 0;
  color: var(--muted-foreground);
  font-size: 0.8rem;
  overflow-wrap: anywhere;
}

.remark code { padding: 0; background: none; color: var(--foreground); font-size: 1em }
.remark.asks { flex-wrap: wrap }
.asks span { flex-basis: 100%; color: var(--foreground); font-weight: 600 }
li:has(.asks) { background: light-dark(#fffbeb, #33280f) }
