.stalagmite { scale: var(--girth) var(--height); transition: scale 0.8s ease-out }
.lime { fill: oklch(0.56 0.045 var(--hue)) }
.sheen { fill: oklch(0.74 0.05 var(--hue)) }
.wash { fill: oklch(0.56 0.045 var(--hue) / 0.5); stroke: var(--glow); stroke-opacity: 0.25; stroke-width: 2 }

@media (prefers-reduced-motion: reduce) {
  .stalagmite { transition: none }
}
