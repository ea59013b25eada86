@import "stet/look";

@palette { color: #e9b44c; gray: warm }

:root {
  --font-heading: "Iowan Old Style", "Palatino Linotype", Palatino, Georgia, "Liberation Serif", serif;
  --night: #12142b;
  --plaque: rgb(14 15 32 / 0.96);
  --cream: #f8ecd2;
  --faded: #c9c0cf;
  --hemp: #e9b44c;
  --madder: #ee5d50;
  --title-size: clamp(1.4rem, min(3.3vw, 5.4vh), 4rem);
  --under-title: calc(1.95rem + 2 * var(--title-size)) auto auto 1.5rem;
}

body { background: var(--night) }

main, .scene, canvas { position: fixed; inset: 0; width: 100%; height: 100% }

main { color: var(--cream); background: none }

.scene {
  cursor: pointer;
  touch-action: none;
  -webkit-user-select: none;
  user-select: none;
  -webkit-touch-callout: none;
  -webkit-tap-highlight-color: transparent;
}

/* The browser gets the fingers back, so that a pinch can undo the zoom. */
.scene.zoomed { touch-action: auto }

/* A press on the title falls through to the picture. */
h1 {
  position: fixed;
  z-index: 1;
  top: 1.25rem;
  left: 1.5rem;
  max-width: 7em;
  font-size: var(--title-size);
  font-style: italic;
  line-height: 1;
  pointer-events: none;
}

@media (max-aspect-ratio: 1) {
  h1 { top: 0.9rem; left: 1rem; max-width: none; font-size: clamp(1.3rem, 6.4vw, 2.6rem) }

  /* At the bottom they'd cover the summary's buttons. Here they stop short of the toolbar. */
  .toasts { --toasts-inset: 0.5rem auto auto 0.5rem; width: min(22rem, 100% - 7rem) }
}

/* The bench needs nearly all of the height. */
@media (orientation: landscape) and (max-height: 380px) {
  main:has(.bench) h1 { top: 0.5rem; left: 0.8rem; max-width: none; font-size: 1.1rem }
}

@media (orientation: landscape) {
  .toasts { max-width: calc(50% - 1.5rem) }
}

dialog { border-color: rgb(248 236 210 / 0.16); background: #16172e; color: var(--cream) }
