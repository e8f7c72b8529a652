text { fill: var(--muted-foreground); font-size: 11px }
.heading { fill: var(--foreground); font-size: 13px }
.most { text-anchor: end }
.labels > text:not(.heading) { text-anchor: end; dominant-baseline: central; font-size: 12px }
.rule { stroke: var(--muted-foreground); stroke-width: 0.7 }

.mud { fill: var(--mud) }
.sample { fill: #f5ecd7; stroke: #f5ecd7 }
.sample.short { fill: none }

.stacked, .share, .magnified { fill: var(--group) }
.magnified { opacity: 0.22 }
.outside .share { fill-opacity: 0.2; stroke: var(--group); stroke-width: 1.3; stroke-linejoin: round }
.bars { stroke: color-mix(in srgb, var(--group) 72%, black); stroke-width: 0.8 }
.outside .bars { stroke: var(--group) }
.ring { fill: var(--card); stroke: var(--foreground); stroke-width: 0.9 }
.beyond { fill: var(--foreground) }

.total { stroke: var(--muted-foreground); stroke-width: 3; opacity: 0.6 }
.total.short { stroke: var(--notice); opacity: 1 }
.minimum { stroke: var(--foreground); stroke-width: 0.8; stroke-dasharray: 2 3 }
