svg { display: block; width: 100%; max-width: 35rem; height: auto }
rect { fill: var(--card); stroke: var(--tint-line) }
rect.head { fill: var(--tint-fill) }
text { fill: var(--foreground); font-size: 12px }
text.head, .title { fill: var(--tint); font-weight: 600 }
.title { text-anchor: middle; font-family: var(--mono) }
.flow { fill: var(--tint-fill); opacity: 0.6 }
.link { stroke: var(--muted-foreground); stroke-width: 1.5 }
rect.stray { fill: none; stroke: var(--trouble); stroke-width: 2 }
