small { display: block; color: var(--faint); font-size: 0.8rem; font-weight: normal }

.stepper { display: grid; grid-template-columns: auto 1fr auto; align-items: center }
output { line-height: 1.25; text-align: center }

.minerals { display: grid; grid-template-columns: 1fr 1fr; gap: 0.25rem }
.minerals button { display: block; height: auto; padding: 0.4rem 0; line-height: 1.25 }
.minerals span { color: oklch(0.87 0.1 var(--hue)) }
