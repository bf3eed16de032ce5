.sheet { display: flex; flex: 1; flex-direction: column; gap: 0.5rem; min-width: 0; min-height: 14rem }
header { display: flex; flex-wrap: wrap; gap: 0.25rem 0.75rem; align-items: center }
h2 { font-size: 1rem }
small { flex: 1 }
.in-question { flex: none; min-height: 0 }
.in-question :global(.cells) { flex: none; max-height: 15.2rem }
