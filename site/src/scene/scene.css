/* will-change gives this its own layer, so that the backdrop isn't painted again under it. */
#cave { position: absolute; inset: 0; width: 100%; height: 100%; will-change: transform }
