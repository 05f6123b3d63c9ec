.chart { display: grid; flex: 1; min-height: var(--chart-height); padding: 0.6rem 0.9rem 1.7rem 2.4rem }
.chart > svg { width: 100%; height: 0; min-height: 100%; overflow: visible; cursor: ew-resize; user-select: none; border-radius: 2px }
.chart > svg:focus:not(:focus-visible) { outline: none }
.stretched { overflow: visible }
.stretched :global(*) { stroke-linejoin: round; stroke-linecap: round; vector-effect: non-scaling-stroke }
.gridline { stroke: var(--rule) }
.cursor { stroke: var(--foreground); stroke-opacity: 0.35; stroke-dasharray: 2 3 }
text { fill: var(--muted-foreground); font-size: 0.75rem; font-variant-numeric: tabular-nums }
.value { text-anchor: end; dominant-baseline: middle }
.day { text-anchor: middle }
