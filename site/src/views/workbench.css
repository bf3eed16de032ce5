.workbench { display: grid; grid-template-columns: 29rem minmax(0, 1fr); flex: 1; min-width: 0 }
.decisions { display: flex; flex-direction: column; min-height: 0; border-inline-end: 1px solid var(--border) }
.scroller { position: relative; flex: 1; min-height: 0; padding: 1.25rem; overflow-y: auto; outline: none }
.scroller > :global(*) { flex: none }
.preview { display: flex; flex-direction: column; gap: 1rem; min-height: 0; padding: 1.25rem; overflow-y: auto }

h1 { font-size: 1.35rem }
hgroup p { margin: 0.35rem 0 0; color: var(--muted-foreground) }

footer {
  display: flex;
  gap: 0.75rem;
  align-items: center;
  justify-content: space-between;
  padding: 0.75rem 1.25rem;
  border-top: 1px solid var(--border);
  background: var(--card);
}

@media (width < 60rem) {
  .workbench { display: block }
  .decisions { border: 0 }
  .scroller, .preview { flex: none; padding: 1rem; overflow: visible }
  footer { position: sticky; bottom: 0; z-index: 5; border-bottom: 1px solid var(--border) }
}
