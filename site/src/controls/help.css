.help { width: 46rem; max-width: calc(100vw - 2rem); color: var(--ink); background: oklch(0.19 0.03 var(--rock-hue)) }
header { display: flex; align-items: center; justify-content: space-between; gap: 1rem }
h2 { font: italic 1.5rem var(--font-heading); color: var(--glow) }
b { color: var(--glow) }
.columns { --column-width: 16rem; --gap: 2rem }
.stack { --gap: 0.8rem }
