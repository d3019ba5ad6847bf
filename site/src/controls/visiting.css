.whereabouts { display: grid; gap: 0.5rem; margin-top: 0.5rem }
p { margin: 0; color: var(--faint); font-size: 0.9rem; line-height: 1.35 }
b { color: var(--ink) }
