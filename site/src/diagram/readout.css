.strip { fill: transparent; cursor: pointer }
.readout { pointer-events: none }
.readout line { stroke: var(--foreground) }
.readout rect { fill: var(--foreground) }
.readout text { fill: var(--background); font-size: 11px; text-anchor: middle; dominant-baseline: central }
