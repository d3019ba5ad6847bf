@import "stet/look";

@palette { color: #6cc7e0 }

:root { --font-size: 14px; --radius: 10px; --font-heading: "Iowan Old Style", Palatino, "Palatino Linotype", Georgia, serif }
body { background: #05070d }

/* Every color in the cave comes from its mineral's two hues. */
.mineral-moonstone { --hue: 215; --rock-hue: 258 }
.mineral-amber { --hue: 68; --rock-hue: 35 }
.mineral-jade { --hue: 162; --rock-hue: 200 }
.mineral-amethyst { --hue: 315; --rock-hue: 288 }

.grotto {
  --glow: oklch(0.87 0.1 var(--hue));
  --water: oklch(0.95 0.04 215);
  --stone: oklch(0.6 0.035 var(--rock-hue));
  --stone-shade: oklch(0.44 0.035 var(--rock-hue));
  --ink: oklch(0.93 0.015 var(--hue));
  --faint: oklch(0.74 0.03 var(--hue));
  --edge: oklch(0.8 0.05 var(--hue) / 0.16);
  --ring: var(--glow);
  --popover: oklch(0.22 0.03 var(--rock-hue));

  display: grid;
  grid-template: "title stage playing" 4.25rem "title stage listening" auto "building stage listening" minmax(0, 1fr) / 17.5rem minmax(0, 1fr) 16rem;
  height: 100dvh;
  overflow: clip;
  color: var(--ink);
  background: oklch(0.14 0.025 var(--rock-hue));
}

/* The rock spreads out from the stage, and lies under everything else. */
.grotto > header, .panel { z-index: 1 }
.grotto > header { grid-area: title; padding: 1.5rem 1.25rem 0 }
h1 { font-size: 2rem; font-weight: 400; font-style: italic; line-height: 1.05; color: var(--glow) }

.stage { grid-area: stage; display: grid; grid-template-rows: minmax(0, 1fr) auto; position: relative }
.scene { grid-area: 1 / 1; position: relative }

.panel { display: flex; flex-direction: column; gap: 1.1rem; padding: 1.5rem 1.25rem; overflow-y: auto }
.panel > * { flex: none }
.building { grid-area: building }
.playing { grid-area: playing; flex-direction: row; align-items: center; gap: 0.9rem; padding-block: 0.75rem 0 }
.playing > button { flex: auto }
.listening { grid-area: listening; padding-top: 0.35rem }

:is(.panel, .whereabouts) button:not([role="menuitem"]) { color: inherit; background: oklch(0.8 0.05 var(--hue) / 0.06); border: 1px solid var(--edge); box-shadow: none }
:is(.panel, .whereabouts) button:hover:enabled { background: oklch(0.8 0.05 var(--hue) / 0.14) }
.panel button[aria-pressed="true"]:enabled { background: oklch(0.7 0.1 var(--hue) / 0.2); border-color: oklch(0.85 0.1 var(--hue) / 0.7) }

.caption { margin: 0 0 0.35rem; color: var(--faint); font-size: 0.8rem; font-weight: normal }
.choices { display: flex; gap: 0.25rem }
.choices > button { flex: auto; min-width: 0; padding-inline: 0 }
.elsewhere { display: grid; gap: 0.25rem; margin-top: auto }

/* A message that replaces itself has to have a button, and has no use for it (src/state/messages.stet). */
.toast button:empty, .toast button:empty + kbd { display: none }

/* A link is one long word, so it's broken anywhere, and scrolls beside the message's cross. */
.toast > :first-child { max-height: 40dvh; overflow-y: auto; overflow-wrap: anywhere; overscroll-behavior: contain }

/* On a narrow screen the cave comes first, with Pause and the tools right under it. */
@media (width < 62rem) {
  .grotto { grid-template: "title title" "stage stage" "playing playing" "building listening" 1fr / 1fr 1fr; height: auto; min-height: 100dvh }
  .grotto > header { padding: 1rem 1rem 0.5rem }
  h1 { font-size: 1.6rem }
  .scene { height: min(100vw, max(58svh, 19rem)) }
  .panel { gap: 0.9rem; padding: 0 1rem 1.5rem; overflow: visible }
  .playing { padding-bottom: 0.5rem }
}

@media (width < 38rem) {
  .grotto { grid-template: "title" "stage" "playing" "building" "listening" 1fr / minmax(0, 1fr) }
}
