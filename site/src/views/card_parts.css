.card { display: flex; flex-wrap: wrap; gap: 0.45rem 1rem; padding: 0.85rem 1rem }
.card[aria-current="true"] { border-color: var(--tint); box-shadow: 0 0 0 1px var(--tint) }
.card > :global(:is(h2, h3)) { width: 100%; font-size: 0.95rem; font-weight: 400; line-height: 1.5; overflow-wrap: anywhere }
.card > :global(.link) { max-width: 100%; font-size: 0.825rem; text-align: start; white-space: normal }

.version {
  display: flex;
  gap: 0.25rem;
  align-items: center;
  width: 100%;
  padding: 0.45rem 0.5rem 0.45rem 0.7rem;
  border: 1px solid var(--border);
  border-radius: var(--radius);
}

.version :global(button) { max-width: 50%; white-space: normal }
.says { display: grid; flex: 1; min-width: 0; overflow-wrap: anywhere }
.says b { font-weight: 600; white-space: pre-wrap }
