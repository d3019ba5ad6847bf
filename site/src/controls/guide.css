/* Its height is fixed, so that the cave never changes size under the pointer. */
.guide { z-index: 1; height: 4.8rem; padding: 0.7rem 0.5rem; text-align: center; text-shadow: 0 1px 6px black }
p { margin: 0 }
.suggestion { font: italic 1.25rem / 1.3 var(--font-heading) }
.readout { margin-top: 0.15rem; color: var(--faint); font-size: 0.9rem }

@media (width < 76rem) {
  .guide { height: 6.2rem; padding-inline: 1rem }
  .suggestion { font-size: 1.1rem }
  .readout { font-size: 0.8rem; line-height: 1.3 }
}
