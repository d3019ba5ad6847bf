#cave {
  position: absolute;
  inset: 0;
  width: 100%;
  height: 100%;
  touch-action: pinch-zoom;
  user-select: none;
  -webkit-user-select: none;
  -webkit-tap-highlight-color: transparent;

  /* This gives it its own layer, so that the backdrop isn't painted again under it. */
  will-change: transform;
}

/* A touch would be lost if it began on a drop or a splash, since those are soon removed. */
#cave :global(*) { pointer-events: none }

.aiming { cursor: pointer }
.carrying { cursor: grabbing }
#cave:focus-visible { outline: 1px solid var(--faint); outline-offset: -4px; border-radius: 1.5rem }
#cave:focus:not(:focus-visible) { outline: none }
