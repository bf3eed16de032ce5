.card { display: grid; gap: 0.5rem; padding: 0.85rem 1rem; border-color: var(--tint-line) }
.suggested { border-style: dashed; border-color: var(--input) }
header { display: flex; gap: 0.5rem; align-items: center; justify-content: space-between; margin: 0 }
h2 { font: 600 1rem var(--mono); overflow-wrap: anywhere }
p { margin: 0; line-height: 1.65 }
input.identifier { flex: 1; min-width: 0; border-color: var(--tint-line); background: var(--tint-fill); color: var(--tint); font-size: 1rem; font-weight: 600 }
.link { justify-self: start; font-size: 0.825rem }
.evidence { display: flex; flex-wrap: wrap; gap: 0.25rem 0.5rem; align-items: center; font-size: 0.85rem }
.card :global(.chip) { background: var(--tint-fill); color: var(--tint); font-family: var(--mono) }
