.outputs { display: flex; flex: 1; flex-direction: column; gap: 0.6rem; min-height: 16rem }
.outputs :global([role="tablist"]) { flex: none }
.outputs :global([role="tabpanel"]) { display: flex; flex: 1; flex-direction: column; min-height: 0; margin: 0; padding: 0 }
code { padding: 0; background: none; color: var(--tint); font-weight: 600 }
.code { min-height: 0; overflow: auto }
.lines { border: 1px solid var(--border); border-radius: var(--radius); background: var(--card) }
.lines p { margin: 0.75rem 1rem }

@media (width < 60rem) {
  .code { max-height: 70dvh }
}
