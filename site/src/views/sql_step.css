.order { margin: 0; padding: 0.35rem 1rem; list-style: none; counter-reset: place }
.order li { display: flex; gap: 0.75rem; align-items: baseline; padding: 0.4rem 0 }
.order li::before { counter-increment: place; content: counter(place); color: var(--muted-foreground) }
.order div { display: flex; flex: 1; flex-wrap: wrap; gap: 0 0.5rem; align-items: baseline }
.order code { font-size: 0.875rem; font-weight: 600 }
.number { white-space: nowrap }

.load { --gap: 0.5rem; align-items: start; justify-items: start }
.load code { padding: 0; background: none; font-size: 0.85rem }
.load code::before { content: "$ " / ""; color: var(--muted-foreground) }
