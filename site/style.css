@import "stet/look";

@palette { color: #e9b44c; gray: warm }

:root {
  --font-heading: "Iowan Old Style", "Palatino Linotype", Palatino, Georgia, "Liberation Serif", serif;
  --night: #12142b;
  --plaque: rgb(14 15 32 / 0.96);
  --rim: rgb(248 236 210 / 0.16);
  --cream: #f8ecd2;
  --faded: #c9c0cf;
  --hemp: #e9b44c;
  --madder: #ee5d50;
  --shortest-bar: 52px;
  --title-size: clamp(1.4rem, min(3.3vw, 5.4vh), 4rem);
  --under-title: calc(1.95rem + 2 * var(--title-size)) auto auto 1.5rem;
}

/* The window chooses the layout, and every size in it is in rems. So a rem follows the browser's
   font past 16 pixels only as far as `--room`, which is the most that this layout can take.

   A limit of 5vh keeps the window at least 100 / 5 = 20rem tall, and the others are read the same
   way. Raising one brings on the fault that's named beside it, which test/layout.mjs or
   test/font_size.mjs finds. Lowering one only makes a large font smaller than it need be. */
:root {
  font-size: min(1rem, max(16px, var(--room)));
  --room: var(--game-room);

  /* 33rem by 20rem, which holds the whole plaque's 31rem and is as tall as the smallest window at
     16 pixels. With less, the bench runs into the title. practice.css has one more limit. */
  --game-room: min(3vw, 5vh);

  /* 3.4vh is 29.4rem, for the 27rem that the summary takes in one column, and its margins. With less
     it scrolls, and hides its buttons. The 18px is for short windows, where it has its compact
     look. 2.5vw is 40rem, so that its 45% stays 18rem wide, and no test depends on that. */
  &:has(.summary) { --room: min(2.5vw, max(3.4vh, 18px), 5vh) }

  @media (max-aspect-ratio: 1) {
    /* 21.7rem, for the tally's row: 10.2 of seams, 7.3 for "kinks at 4.9 seconds", and 3.8 of the
       plaque's padding and margins. With less, the kink's time is cut off. */
    --game-room: 4.6vw;

    /* 20rem wide, or the title would run into the toolbar. 33rem tall, so that the summary's 56% holds
       the 16.5rem that it takes on a phone, and no test depends on that. */
    &:has(.summary) { --room: min(5vw, 3vh) }
  }
}

body { background: var(--night) }

main, .scene, canvas { position: fixed; inset: 0; width: 100%; height: 100% }

main { color: var(--cream); background: none }

/* A box of words that lies over the picture. */
.plaque { border: 1px solid var(--rim); border-radius: 1rem; background: var(--plaque) }

.scene {
  cursor: pointer;
  touch-action: none;
  -webkit-user-select: none;
  user-select: none;
  -webkit-touch-callout: none;
  -webkit-tap-highlight-color: transparent;
}

/* The browser gets the fingers back, so that a pinch can undo the zoom. */
.scene.zoomed { touch-action: auto }

/* A press on the title falls through to the picture. */
h1 {
  position: fixed;
  z-index: 1;
  top: 1.25rem;
  left: 1.5rem;
  max-width: 7em;
  font-size: var(--title-size);
  font-style: italic;
  line-height: 1;
  pointer-events: none;
}

@media (max-aspect-ratio: 1) {
  h1 { top: 0.9rem; left: 1rem; max-width: none; font-size: clamp(1.3rem, 6.4vw, 2.6rem) }

  /* At the bottom they'd cover the summary's buttons. Here they stop short of the toolbar. */
  .toasts { --toasts-inset: 0.5rem auto auto 0.5rem; width: min(22rem, 100% - 7rem) }
}

@media (orientation: landscape) {
  .toasts { max-width: calc(50% - 1.5rem) }

  /* Here the plaque is centered on 47% of the width, and its strain bar ends 4.5rem past that. A
     message ends 1rem from the right, so one that's 53% - 6rem wide begins half a rem clear of the bar.
     A wider one would cover some of it, which test/strain_bar.mjs finds. */
  @media (min-height: 521px) {
    main:has(.controls) .toasts { max-width: min(50% - 1.5rem, 53% - 6rem) }
  }
}

/* A long link would push the button that closes it out of a narrow message. */
.toast { overflow-wrap: anywhere }

/* The instructions scroll, so they always have room for the browser's own font size. */
dialog { width: 27em; border-color: var(--rim); background: #16172e; color: var(--cream); font-size: medium }

@media not (pointer: coarse) {
  dialog > :where(p, ul, footer) { font-size: 0.875em }
}
