.backdrop { position: absolute; inset: 0; width: 100%; height: 100%; overflow: visible; pointer-events: none }

.mist-near { stop-color: oklch(0.37 0.06 var(--hue)) }
.mist-far { stop-color: oklch(0.17 0.04 var(--rock-hue)) }
.pool-far { stop-color: oklch(0.43 0.075 var(--hue)) }
.pool-near { stop-color: oklch(0.17 0.04 var(--rock-hue)) }
.light { stop-color: var(--glow) }

/* The rock darkens with each layer away from the cavern's light. */
.stratum { fill: oklch(calc(0.11 + 0.3 / (var(--layer) + 1)) 0.025 var(--rock-hue)) }
.lit { fill: var(--glow); opacity: calc(0.055 / var(--layer)) }
.shaded { fill: black; opacity: 0.16 }
.rim { fill: none; stroke: var(--glow); stroke-opacity: 0.16; stroke-width: 2; stroke-linejoin: round }

.far { fill: oklch(0.2 0.04 var(--rock-hue)); opacity: 0.35 }
.nearer { fill: oklch(0.17 0.035 var(--rock-hue)); opacity: 0.6 }
.roof { fill: oklch(0.14 0.025 var(--rock-hue)) }
.spout { fill: oklch(0.42 0.04 var(--rock-hue)); stroke: var(--glow); stroke-opacity: 0.25; stroke-width: 2 }
.reflection { fill: oklch(0.17 0.035 var(--rock-hue)); opacity: 0.3 }
.glint { stroke: var(--glow); stroke-opacity: 0.13; stroke-width: 2; stroke-linecap: round }

.glow-worm path { stroke: var(--glow); stroke-opacity: 0.14 }
.glow-worm circle { fill: var(--glow); stroke: var(--glow); stroke-opacity: 0.16; stroke-width: 8 }

.crystals { fill: oklch(0.5 0.1 var(--hue)); filter: drop-shadow(0 0 16px oklch(0.7 0.13 var(--hue) / 0.6)) }
.face { fill: oklch(0.7 0.1 var(--hue)) }
