figure { margin: 0 }
svg { display: block; width: 100%; max-width: 32rem; margin-inline: auto }

text { fill: var(--muted-foreground); font-size: 13px; text-anchor: middle; dominant-baseline: central }
.heading { fill: var(--foreground); font-size: 14px }
.depth-labels > text:not(.heading) { text-anchor: end }
.grid { stroke: var(--border) }
.between { fill: none; stroke: var(--muted-foreground) }

.in-use { color: var(--primary) }
.set-aside { color: var(--notice) }
.in-use > *, .set-aside > * { fill: currentColor; stroke: currentColor }
.cross { stroke-width: 2 }

figcaption { justify-content: center; gap: 0.4rem 1.25rem; color: var(--muted-foreground); font-size: 0.8rem }
