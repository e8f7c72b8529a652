figure { margin-inline: 0; min-width: 0 }
.left-out { margin-block: 0.5rem 0 }
.scroller { overflow-x: auto }
svg { display: block; width: 100%; max-width: none }

.age-rule { stroke: var(--muted-foreground); stroke-width: 0.7 }
.tree { fill: none; stroke: var(--muted-foreground); stroke-width: 0.9 }
.change { fill: var(--notice); fill-opacity: 0.1; stroke: var(--notice); stroke-opacity: 0.55 }
.zone rect { fill: var(--primary); opacity: 0.1 }
.zone.shaded rect { opacity: 0.24 }
.zone text { fill: var(--foreground); font-size: 13px; font-weight: 600; text-anchor: middle; dominant-baseline: central }
.zone line { stroke: var(--foreground); stroke-width: 1; stroke-dasharray: 6 4 }

figcaption { justify-content: center; gap: 0.4rem 1.25rem; margin-top: 0.75rem; color: var(--muted-foreground); font-size: 0.8rem }
.key { display: inline-flex; align-items: center; gap: 0.4rem }
.key::before { content: ""; width: 0.8rem; height: 0.8rem; border-radius: 2px; background: var(--group); print-color-adjust: exact }
.outside-key::before { border: 1.5px solid }
.magnified-key::before { background: currentColor; opacity: 0.22 }
.ring-key::before { width: 0.5rem; height: 0.5rem; border: 1px solid var(--foreground); border-radius: 50% }
.beyond-key::before { width: 0.55rem; height: 0.55rem; border-radius: 0; background: var(--foreground); clip-path: polygon(0 0, 100% 50%, 0 100%) }
.change-key::before { background: var(--notice); opacity: 0.3 }

@media print {
  svg { min-width: 0 !important }
}
