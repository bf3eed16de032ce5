@import "stet/look";

@palette { color: #0f766e; gray: warm }

:root {
  --radius: 8px;
  --mono: ui-monospace, "SF Mono", Menlo, Consolas, "Liberation Mono", monospace;
  --trouble: light-dark(#b91c1c, #fca5a5);
  --trouble-fill: light-dark(#fee2e2, #521b1b);
  --settled: light-dark(#166534, #86efac);
  --settled-fill: light-dark(#dcfce7, #153c24);
  --desk: light-dark(#f7f5f1, #141311);
}

body { background: var(--desk) }

/* Each table has a tint, which follows its columns everywhere. Red is kept for exceptions. */
[class*="tint-"] {
  --chroma: 1;
  --tint: light-dark(oklch(0.45 calc(0.13 * var(--chroma)) var(--hue)), oklch(0.83 calc(0.1 * var(--chroma)) var(--hue)));
  --tint-line: light-dark(oklch(0.82 calc(0.07 * var(--chroma)) var(--hue)), oklch(0.45 calc(0.07 * var(--chroma)) var(--hue)));
  --tint-fill: light-dark(oklch(0.93 calc(0.04 * var(--chroma)) var(--hue)), oklch(0.3 calc(0.05 * var(--chroma)) var(--hue)));
}

.tint-0 { --hue: 80; --chroma: 0.08 }
.tint-1 { --hue: 255 }
.tint-2 { --hue: 75 }
.tint-3 { --hue: 310 }
.tint-4 { --hue: 190 }
.tint-5 { --hue: 125 }
.tint-6 { --hue: 345 }

.app { display: flex; flex-direction: column; min-height: 100dvh }

.bar {
  display: flex;
  gap: 0.25rem 1rem;
  align-items: center;
  min-height: 3.5rem;
  padding: 0 1.25rem;
  border-bottom: 1px solid var(--border);
  background: var(--card);
}

.brand { display: flex; gap: 0.5rem; align-items: center; font-weight: 650; white-space: nowrap }
.brand svg { color: var(--primary-text) }
