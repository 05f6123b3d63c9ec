figure { --chart-height: clamp(13rem, 30vw, 17rem); display: flex; flex: 1; flex-direction: column; gap: 0.4rem; margin: 0 }
polyline { fill: none }
.by-weight { color: var(--measures); stroke: currentColor; stroke-width: 3 }
.by-tags { color: var(--tags); stroke: currentColor; stroke-width: 2 }
.gap { color: color-mix(in srgb, var(--measures) 15%, transparent); fill: currentColor }
.dot { fill: currentColor; stroke: var(--sheet); stroke-width: 2 }
figcaption { display: flex; flex-wrap: wrap; gap: 0.2rem 1.2rem; color: var(--muted-foreground); font-size: 0.85rem }
i { display: inline-block; width: 1.1rem; height: 3px; margin-right: 0.4rem; border-radius: 2px; background: currentColor; vertical-align: middle }
i.gap { height: 0.75rem }
