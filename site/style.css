@import "stet/look";

@palette { color: #e9b44c; gray: warm }

:root {
  --font-heading: "Iowan Old Style", "Palatino Linotype", Palatino, Georgia, "Liberation Serif", serif;
  --night: #12142b;
  --plaque: rgb(14 15 32 / 0.96);
  --rim: rgb(248 236 210 / 0.16);
  --cream: #f8ecd2;
  --faded: #c9c0cf;
  --hemp: #e9b44c;
  --madder: #ee5d50;
  --shortest-bar: 52px;
  --title-size: clamp(1.4rem, min(3.3vw, 5.4vh), 4rem);
  --under-title: calc(1.95rem + 2 * var(--title-size)) auto auto 1.5rem;
}

/* The window chooses the layout, and every size in it is in rems. So a rem follows the browser's
   font past 16 pixels only as far as `--room`, which is the most that this layout can take. */
:root {
  font-size: min(1rem, max(16px, var(--room)));
  --game-room: min(3vw, 5vh);
  --room: var(--game-room);

  /* The summary could scroll, but its buttons should stay in sight. */
  &:has(.summary) { --room: min(2.5vw, max(3.4vh, 18px), 5vh) }

  @media (max-aspect-ratio: 1) {
    --game-room: 4.6vw;
    &:has(.summary) { --room: min(5vw, 3vh) }
  }
}

body { background: var(--night) }

main, .scene, canvas { position: fixed; inset: 0; width: 100%; height: 100% }

main { color: var(--cream); background: none }

/* A box of words that lies over the picture. */
.plaque { border: 1px solid var(--rim); border-radius: 1rem; background: var(--plaque) }

.scene {
  cursor: pointer;
  touch-action: none;
  -webkit-user-select: none;
  user-select: none;
  -webkit-touch-callout: none;
  -webkit-tap-highlight-color: transparent;
}

/* The browser gets the fingers back, so that a pinch can undo the zoom. */
.scene.zoomed { touch-action: auto }

/* A press on the title falls through to the picture. */
h1 {
  position: fixed;
  z-index: 1;
  top: 1.25rem;
  left: 1.5rem;
  max-width: 7em;
  font-size: var(--title-size);
  font-style: italic;
  line-height: 1;
  pointer-events: none;
}

@media (max-aspect-ratio: 1) {
  h1 { top: 0.9rem; left: 1rem; max-width: none; font-size: clamp(1.3rem, 6.4vw, 2.6rem) }

  /* At the bottom they'd cover the summary's buttons. Here they stop short of the toolbar. */
  .toasts { --toasts-inset: 0.5rem auto auto 0.5rem; width: min(22rem, 100% - 7rem) }
}

@media (orientation: landscape) {
  .toasts { max-width: calc(50% - 1.5rem) }

  /* Here the plaque is near the middle, and a message that stays has to leave its strain bar clear. */
  @media (min-height: 521px) {
    main:has(.controls) .toasts { max-width: min(50% - 1.5rem, 53% - 6rem) }
  }
}

/* A long link would push the button that closes it out of a narrow message. */
.toast { overflow-wrap: anywhere }

/* The instructions scroll, so they always have room for the browser's own font size. */
dialog { width: 27em; border-color: var(--rim); background: #16172e; color: var(--cream); font-size: medium }

@media not (pointer: coarse) {
  dialog > :where(p, ul, footer) { font-size: 0.875em }
}
