label { gap: 0 }
input { accent-color: var(--glow); --primary: var(--glow) }
.growth { gap: 0.5rem; align-items: center; white-space: nowrap }

/* It floats on the pool, where it covers no cell. */
.invitation {
  grid-area: 1 / 1;
  place-self: end center;
  z-index: 1;
  margin-bottom: 1.5%;
  border: 0;
  border-radius: 2rem;
  color: oklch(0.2 0.04 var(--rock-hue));
  background: var(--glow);
  box-shadow: 0 0 2rem oklch(0.8 0.1 var(--hue) / 0.35);
}
