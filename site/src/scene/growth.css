.stalagmite, .spire { scale: var(--girth) var(--height); transition: scale 0.8s ease-out }
.lime { fill: oklch(0.56 0.045 var(--hue)) }
.sheen { fill: oklch(0.74 0.05 var(--hue)) }
.wash { fill: oklch(0.56 0.045 var(--hue) / 0.5); stroke: var(--glow); stroke-opacity: 0.25; stroke-width: 2 }

.dust { fill: oklch(0.74 0.05 var(--hue)); opacity: 0; animation: thin-out 1.5s ease-in }
.dust circle { animation: settle 1.5s ease-out }

@keyframes thin-out { from { opacity: 0.9 } }
@keyframes settle { to { translate: calc(var(--drift) * 1px) calc(var(--fall) * 1px) } }

@media (prefers-reduced-motion: reduce) {
  .stalagmite, .spire { transition: none }
  .dust circle { animation: none }
}
