.shrinkage { justify-content: space-between; background: linear-gradient(light-dark(#fdf0cf, #33291a), var(--sheet) 75%) }
hgroup p { margin: 0; overflow-wrap: anywhere }
svg { width: 100%; max-width: 19rem; margin-inline: auto }

.skin { fill: currentColor; stroke: color-mix(in srgb, currentColor 70%, black) }
.shine { fill: white; opacity: 0.35 }
.stalk { fill: none; stroke: #2f7a3a; stroke-width: 2.2; stroke-linecap: round }
.outline { fill: none; stroke: currentColor; stroke-width: 1.5; stroke-dasharray: 4 4 }
.gone .fruit { opacity: 0; translate: 0 -14px }

.basin { fill: #f4f1e8; stroke: #c9c2b0 }
.pattern { fill: none; stroke: #1d7a4a; stroke-width: 2.5; stroke-linejoin: round; stroke-linecap: round }
.rim { fill: #2c5d8f }
.shadow { fill: black; opacity: 0.12 }

dl { display: flex; align-items: center; justify-content: space-between; gap: 0.5rem; margin: 0 }
dl > :last-child { text-align: end }
dt { color: var(--muted-foreground); font-size: 0.85rem }
dd { margin: 0 }
.weight { font-size: 1.3rem; font-weight: 600 }
.loss dd { padding: 0.15rem 0.6rem; border-radius: 1rem; background: var(--destructive-soft); font-weight: 600 }

@media (prefers-reduced-motion: no-preference) {
  .fruit { transition: opacity 0.35s, translate 0.35s }
}
