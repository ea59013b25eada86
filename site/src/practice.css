/* The bench is a plaque of its own, under the title. In a window that has no room for that, it's the
   top of the controls' plaque: see the first media query. */
.bench {
  --bench-button: 2.1rem;
  --track-height: 2rem;
  position: fixed;
  inset: var(--under-title);
  grid-column: 1 / -1;
  display: grid;
  gap: 0.8rem;
  width: 15.5rem;
  min-width: 0;
  padding: 0.8rem 0.9rem 0.9rem;
  color: var(--faded);
  font-size: 0.85rem;
  line-height: 1.2;
  cursor: auto;
}

/* This limits a large font, as style.css explains. The bench has to end above the controls or to the
   left of them, and test/layout.mjs finds it lying over them if either number is raised.
   - 2.6vh is 38.5rem. The bench reaches about 25rem down, and the controls 10.5rem up.
   - 1.42vw is 70.4rem. The bench ends 17rem across, and they begin at 47% - 15.5rem, or 17.6rem. */
:root:has(.bench) { --room: min(max(2.6vh, 1.42vw), var(--game-room)) }

.picker { display: grid; gap: 0.5rem; align-items: center }

h3 { margin: 0; color: var(--hemp); font-family: var(--font-heading); font-size: 1.4rem }

.needles { flex: 1; display: flex; gap: 0.2rem; min-width: 0; margin: 0; padding: 0; overflow: visible; border: 0; box-shadow: none }

.needles :global([role=tab]) {
  flex: 1;
  justify-content: center;
  min-width: 0;
  height: var(--bench-button);
  min-height: 0;
  margin: 0;
  padding: 0;
  border: 1px solid rgb(248 236 210 / 0.3);
  border-radius: 1rem;
  box-shadow: none;
  color: var(--cream);
  font-size: 1.05em;
  font-weight: 700;
}

.needles :global([aria-selected=true]) { border-color: var(--hemp); background: var(--hemp); color: var(--night) }

.record { display: grid; gap: 0.7rem; margin: 0; padding: 0 }

.counts { display: flex; justify-content: space-between; margin: 0 }
.counts div { display: flex; flex-direction: column-reverse; gap: 0; align-items: baseline }
dt { color: inherit; font: inherit }
dd { margin: 0; color: var(--cream); font-size: 1.4rem; font-weight: 700; font-variant-numeric: tabular-nums }

/* The track has the whole width, and the words are under it. */
.gauge { display: grid; grid-template-columns: auto 1fr auto; gap: 0.1rem 0.3rem; margin: 0; font-size: 0.9em }
.gauge span { grid-row: 2; white-space: nowrap }
.gauge span:last-of-type { grid-column: 3 }
figcaption { grid-area: 3 / 1 / 4 / -1; margin: 0; color: var(--cream); font-size: 1.1em; text-align: center }

.track { position: relative; grid-area: 1 / 1 / 2 / -1; height: var(--track-height); margin-inline: 0.4rem; border-radius: 0.2rem; background: #35344f }
.band { position: absolute; inset-block: 0; border-inline: 1px solid #7dffa8; background: #17694a }

ol { margin: 0; padding: 0; list-style: none }

/* Older marks sit higher, so that two at the same time don't hide each other. */
li { position: absolute; width: 0.55rem; height: 0.55rem; margin: 0; translate: -50% -50%; opacity: 0.7 }
li:nth-last-child(5) { top: 15% }
li:nth-last-child(4) { top: 27% }
li:nth-last-child(3) { top: 39% }
li:nth-last-child(2) { top: 51% }
li:last-child { top: 63%; width: 0.9rem; height: 0.9rem; opacity: 1 }

.dot { border: 1px solid var(--night); border-radius: 50%; background: #fff }

.cross {
  background: #ff9a8f;
  clip-path: polygon(18% 0, 50% 32%, 82% 0, 100% 18%, 68% 50%, 100% 82%, 82% 100%, 50% 68%, 18% 100%, 0 82%, 32% 50%, 0 18%);
}

.tools { display: flex; flex-wrap: wrap; gap: 0.5rem; align-items: center }
.tools label { display: flex; gap: 0.35rem; align-items: center; min-height: var(--bench-button); margin: 0; color: var(--cream); font: inherit; cursor: pointer }
.tools input { margin: 0 }
.tools button { flex: auto; min-height: var(--bench-button); padding: 0 0.4rem; font-size: inherit }

/* These windows have no room under the title, so the bench goes in the controls' plaque. */
@media (max-aspect-ratio: 1), (width < 900px), (height < 620px) {
  :root:has(.bench) { --room: var(--game-room) }

  .bench {
    --bench-button: 1.9rem;
    --track-height: 1.3rem;
    position: static;
    inset: auto;
    gap: 0.35rem;
    width: auto;
    padding: 0 0 0.4rem;
    border: 0;
    border-bottom: 1px solid var(--rim);
    border-radius: 0;
    background: none;
    font-size: 0.78rem;
  }

  .picker { display: flex; gap: 0.3rem 0.6rem }
  h3 { font-size: 1.25em }
  .record, .tools { gap: 0.3rem }
  .counts div { flex-direction: row; gap: 0.35em }
  dd { font-size: 1.1em }
  .gauge span:last-of-type { grid-column: auto }
  figcaption { grid-area: 2 / 2; font-size: inherit }

  /* The rest of the plaque makes do with less, and keeps one height, so that the bench's buttons
     don't move as the words change. */
  :global(.controls):has(.bench) {
    gap: 0.25rem 0.6rem;
    padding: 0.5rem 0.7rem;

    :global(h2) { font-size: 1rem }
    :global([role=status] p) { min-height: 2rem; font-size: 0.78rem; line-height: 1rem }
    :global(#twist) { min-height: clamp(1.9rem, 6vh, 2.7rem); padding-block: 0 }

    /* It's tall, so it stands to the left of the eye, whose reach begins 8vw or 13vh past the middle. */
    @media (orientation: landscape) {
      inset: auto auto 0.4rem 0.4rem;
      width: min(24rem, 50% + min(8vw, 13vh) - 0.6rem);
    }

    @media (orientation: landscape) and (max-width: 440px) { padding: 0.4rem }
  }
}

@media (max-height: 520px) {
  .bench { --bench-button: 1.5rem; --track-height: 1rem; gap: 0.2rem; padding-bottom: 0.25rem; font-size: 0.72rem }
  .record { gap: 0.1rem }
}

/* The bench needs nearly all of the height, so the title makes way. */
@media (orientation: landscape) and (max-height: 380px) {
  :global(main):has(.bench) :global(h1) { top: 0.5rem; left: 0.8rem; max-width: none; font-size: 1.1rem }
}

/* A high-contrast theme would take away the backgrounds that the gauge is made of. */
@media (forced-colors: active) {
  .track { forced-color-adjust: none; outline: 1px solid CanvasText; background: Canvas }
  .band { border-color: CanvasText; background: Highlight }

  /* A rim keeps each mark clear of the band. */
  ol { position: absolute; inset: 0; filter: drop-shadow(0 0 1px Canvas) drop-shadow(0 0 1px Canvas) }
  li { opacity: 1 }
  .dot { border-color: CanvasText; background: Canvas }
  .cross { background: CanvasText }
}
