@import "stet/look";

@palette { color: #0f766e; gray: warm }

:root {
  --radius: 8px;
  --mono: ui-monospace, "SF Mono", Menlo, Consolas, "Liberation Mono", monospace;
  --trouble: light-dark(#b91c1c, #fca5a5);
  --trouble-fill: light-dark(#fee2e2, #521b1b);
  --settled: light-dark(#166534, #86efac);
  --settled-fill: light-dark(#dcfce7, #153c24);
  --desk: light-dark(#f7f5f1, #141311);
}

body { background: var(--desk) }

/* Each table has a tint, which follows its columns everywhere. Red is kept for exceptions. */
[class*="tint-"] {
  --chroma: 1;
  --tint: light-dark(oklch(0.45 calc(0.13 * var(--chroma)) var(--hue)), oklch(0.83 calc(0.1 * var(--chroma)) var(--hue)));
  --tint-line: light-dark(oklch(0.82 calc(0.07 * var(--chroma)) var(--hue)), oklch(0.45 calc(0.07 * var(--chroma)) var(--hue)));
  --tint-fill: light-dark(oklch(0.93 calc(0.04 * var(--chroma)) var(--hue)), oklch(0.3 calc(0.05 * var(--chroma)) var(--hue)));
}

.tint-0 { --hue: 80; --chroma: 0.08 }
.tint-1 { --hue: 255 }
.tint-2 { --hue: 75 }
.tint-3 { --hue: 310 }
.tint-4 { --hue: 190 }
.tint-5 { --hue: 125 }
.tint-6 { --hue: 345 }

.app { display: flex; flex-direction: column; height: 100dvh }
.app h2, .app h3 { margin: 0 }

.bar {
  display: flex;
  gap: 0.25rem 1rem;
  align-items: center;
  min-height: 3.5rem;
  padding: 0 1.25rem;
  border-bottom: 1px solid var(--border);
  background: var(--card);
}

.brand { display: flex; gap: 0.5rem; align-items: center; font-weight: 650; white-space: nowrap }

.bar [role="tablist"] { align-self: stretch; margin-inline: auto; border: 0; box-shadow: none; counter-reset: step }
.bar [role="tab"] { height: auto; gap: 0.45rem }
.bar [role="tab"]::before {
  counter-increment: step;
  content: counter(step) / "";
  display: grid;
  place-items: center;
  width: 1.35rem;
  height: 1.35rem;
  border-radius: 50%;
  background: var(--muted);
  font-size: 0.75rem;
}
.bar [role="tab"][aria-selected="true"]::before { background: var(--primary); color: var(--primary-foreground) }
.history { display: flex; justify-content: end; width: 11rem }
.app > [role="tabpanel"] { display: flex; flex: 1; min-height: 0; margin: 0; padding: 0; overflow-y: auto }

code, .identifier { font-family: var(--mono) }
input.identifier { font-size: 0.875rem }

code.column { padding: 0.1em 0.35em; border-radius: 4px; background: var(--tint-fill); color: var(--tint); font-size: 0.9em; overflow-wrap: anywhere }

/* The cells of a sheet or a table. */
.cells { flex: 1; min-height: 0; margin: 0; padding: 0; border: 1px solid var(--border); border-radius: var(--radius); background: var(--card); font-size: 13px }
.cells :is(td, th) { height: 30px; padding: 0 0.6rem; vertical-align: middle; white-space: nowrap }
.cells th[class*="tint-"] { background: var(--tint-fill); color: var(--tint); font: 600 12.5px var(--mono) }
.cells td[class*="tint-"] { background: color-mix(in oklab, var(--tint-fill) 25%, var(--card)) }
.cells th.numeric { text-align: end }
.cells .row-number { color: var(--muted-foreground); text-align: end }
.cells .value { white-space: pre }
.cells td[class]:has(.disputed) { background: var(--trouble-fill); color: var(--trouble); font-weight: 600 }
.cells td[class]:has(.fixed:not(.disputed)) { background: var(--settled-fill); color: var(--settled) }

@media (width < 60rem) {
  .app { height: auto; min-height: 100dvh }
  .app > [role="tabpanel"] { overflow: visible }
  .cells { flex: none; max-height: 70dvh }
  .bar { flex-wrap: wrap; padding: 0.5rem 0.75rem 0 }
  .bar [role="tablist"] { order: 1; justify-content: space-between; width: 100%; min-height: 2.75rem; gap: 0 }
  .bar [role="tab"]::before { display: none }
  .history { width: auto; margin-inline-start: auto }
}
