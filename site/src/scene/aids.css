.routes { fill: none; stroke: var(--glow); stroke-opacity: 0.36; stroke-width: 3; stroke-dasharray: 0 12.5; stroke-linecap: round }

.marks { stroke: var(--ink); stroke-width: 6; stroke-linecap: round; opacity: 0; transition: opacity 0.4s }
.marks.shown { opacity: 0.18 }

.cursor { fill: none; stroke: var(--glow); stroke-opacity: 0.55; stroke-width: 2 }
.cursor.chisel { stroke: oklch(0.78 0.14 35); stroke-opacity: 0.9 }
.lifted { fill: oklch(0.22 0.04 var(--rock-hue) / 0.7) }
.preview { opacity: 0.55 }
