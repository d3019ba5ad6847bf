.drop, .bead { fill: var(--water); stroke: var(--glow); stroke-opacity: 0.18; stroke-width: 9; stroke-linejoin: round }

.spray { stroke: var(--water); stroke-width: 4.5; stroke-linecap: round; opacity: 0; animation: spread 0.45s ease-out }
.ripple { fill: none; stroke: var(--glow); stroke-width: 2.5; opacity: 0; animation: spread 1.7s ease-out }

@keyframes spread {
  from { scale: 0.15; opacity: 0.9 }
  to { scale: 1.15 }
}

@media (prefers-reduced-motion: reduce) {
  .spray, .ripple { animation: none }
}
