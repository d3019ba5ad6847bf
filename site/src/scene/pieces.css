.slab { fill: var(--stone) }
.underside { fill: var(--stone-shade) }
.wet { fill: none; stroke: var(--glow); stroke-opacity: 0.8; stroke-width: 2.5; stroke-linecap: round; stroke-linejoin: round }
.slope-left { scale: -1 1 }

/* A two-way ledge leans toward the side that its next drop will take. */
.slope-both { rotate: -8deg; transition: rotate 0.3s 0.05s }
.slope-both.leans-right { rotate: 8deg }

.vessel { transition: rotate 0.45s ease-in-out }
.pouring { rotate: 62deg; transition-duration: 0.1s }
.bowl { fill: oklch(0.25 0.03 var(--rock-hue)); stroke: oklch(0.82 0.06 80); stroke-width: 5; stroke-linecap: round }
.held { fill: oklch(0.53 0.1 225) }
.pip { fill: var(--stone-shade) }
.pip.filled { fill: var(--water) }
text { fill: white; font-size: 31px; font-weight: 600; text-anchor: middle }

@media (prefers-reduced-motion: reduce) {
  .slope-both, .vessel { transition: none }
}
