.diagram {
  position: relative;
  flex: none;
  height: clamp(14rem, 38vh, 26rem);
  overflow: hidden;
  border: 1px solid var(--border);
  border-radius: var(--radius);
  background: radial-gradient(var(--border) 1px, transparent 1px) 0 0 / 16px 16px var(--card);
}

.diagram :global(.zoomable-frame) { background: none }
svg { display: block; width: 100%; height: 100% }
text { font: 12.5px var(--mono) }
.link { fill: none; stroke: var(--tint); stroke-width: 1.5 }
.body { fill: var(--card); stroke: var(--tint-line); stroke-width: 1.5 }
.top { fill: var(--tint-fill) }
.title { fill: var(--tint); font-size: 13px; font-weight: 700 }
.name { fill: var(--tint) }
.is-key { font-weight: 700 }
.key { fill: none; stroke: var(--tint); stroke-width: 1.4; stroke-linecap: round }
.count, .kind { fill: var(--muted-foreground); font: 11px var(--font-sans); text-anchor: end }

@media (width < 40rem) {
  .diagram { height: 12rem }
}

@media (prefers-reduced-motion: no-preference) {
  .table { transition: transform 250ms }
  .table, .link { animation: appear 350ms }
}

@keyframes appear { from { opacity: 0 } }
