/* The color moves round the wheel as the voice deepens. */
.geode { --voice-hue: calc(var(--hue) - 75 + var(--depth) * 13); --voice: oklch(0.86 0.12 var(--voice-hue)) }

.crust { fill: var(--stone-shade) }
.band { fill: oklch(0.57 0.11 var(--voice-hue)) }
.crystal { fill: var(--voice) }
.cavity { fill: oklch(0.23 0.055 var(--voice-hue)) }

.halo { fill: var(--voice); opacity: 0; animation: halo 1.7s ease-out }
.flash { fill: var(--voice); opacity: 0; animation: flash 1.3s ease-out }
.wave { fill: none; stroke: var(--voice); stroke-width: 1.2; opacity: 0; animation: wave 1.7s ease-out }

@keyframes halo { from { opacity: 0.4 } }
@keyframes flash { from { opacity: 0.6 } }
@keyframes wave {
  from { opacity: 0.6 }
  to { scale: 2.5 }
}

@media (prefers-reduced-motion: reduce) {
  .wave { animation: none }
}
