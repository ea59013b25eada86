/* It's centered by its margins, since a transform would keep a fixed child inside it. */
.controls {
  --shortest-bar: 52px;
  position: absolute;
  inset: auto 6% 1rem 0;
  margin-inline: auto;
  display: grid;
  grid-template-columns: minmax(var(--shortest-bar), 1fr) auto;
  gap: 0.5rem 1.1rem;
  align-items: center;
  width: min(31rem, 100% - 1.5rem);
  padding: 0.8rem 1.1rem 0.9rem;
  border: 1px solid rgb(248 236 210 / 0.16);
  border-radius: 1rem;
  background: var(--plaque);
}

[role=status] { grid-column: 1 / -1 }

h2 { margin: 0; font-family: var(--font-heading); font-size: 1.4rem; line-height: 1.25 }

[role=status] p { margin: 0.2rem 0 0; color: var(--faded); font-size: 0.92rem; line-height: 1.3 }

.strain { container-type: inline-size; display: flex; gap: 0.5rem; align-items: center; color: var(--faded); font-size: 0.78rem }

/* The labels give way to the bar, and then the button's words take two lines. */
@container (width < 8rem) {
  .strain span { display: none }
}

progress {
  --fill: var(--hemp);
  flex: 1 0 var(--shortest-bar);
  width: 0;
  height: 0.5rem;
  overflow: hidden;
  border: 0;
  border-radius: 1rem;
  background: #35344f;
  appearance: none;
}

.high progress { --fill: var(--madder) }
progress::-webkit-progress-bar { height: 100%; background: none }
progress::-webkit-progress-value {
  height: 100%;
  background: repeating-linear-gradient(120deg, var(--fill) 0 7px, rgb(0 0 0 / 0.4) 7px 9px), var(--fill);
  transition: none;
}
progress::-moz-progress-bar { background: var(--fill) }

button { min-height: 2.7rem; font-weight: 700; line-height: 1; white-space: normal }
button.held { translate: 0 2px; filter: brightness(0.85) }

kbd { border: 1px solid rgb(0 0 0 / 0.35); background: none; color: inherit; font-size: 0.7rem }

.tally {
  position: fixed;
  inset: var(--under-title);
  display: grid;
  gap: 0.35rem;
  width: min-content;
  color: var(--faded);
  font-size: 0.9rem;
}

/* Where the kink's time doesn't fit beside the count, all of it goes on the next line. */
.tally span { white-space: nowrap }

/* In a small window, that line lies over the lighthouse or the giant's face. */
@media (orientation: landscape) {
  .tally p:has(span) { width: min-content; padding: 0.25rem 0.5rem; border-radius: 0.5rem; background: var(--plaque); line-height: 1.25 }
}

ol { display: flex; gap: 0.3rem; margin: 0; padding: 0; list-style: none }

li {
  display: grid;
  place-items: center;
  width: 1.8rem;
  height: 1.8rem;
  margin: 0;
  border: 2px dashed rgb(248 236 210 / 0.3);
  border-radius: 50%;
  background: rgb(14 15 32 / 0.6);
  font-size: 0.85rem;
  font-weight: 700;
}

li[aria-current=true] { border-color: var(--hemp) }
li.sewn { border: 0; background: var(--hemp); color: var(--night) }
li.empty-seam { background: var(--madder) }

@media (hover: none), (max-width: 480px) {
  kbd { display: none }
}

/* This keeps the plaque from jumping as its words change, and the picture with it. */
@media (max-width: 520px), (max-width: 760px) and (min-height: 521px) {
  [role=status] p { min-height: 2lh }
}

/* In the upright picture, the giant's hat is under the title. */
@media (max-aspect-ratio: 1) {
  .controls { inset: auto 0 0.75rem }
  .tally { position: static; grid-column: 1 / -1; display: flex; justify-content: space-between; align-items: center; width: auto; font-size: 0.8rem }
  li { width: 1.45rem; height: 1.45rem; font-size: 0.75rem }

  /* Two lines take no more height than the seams, so the plaque doesn't jump as a strand is lost. */
  .tally p { margin-block: -0.2rem; line-height: 1.1; text-align: right }
}

/* On a phone that's held sideways, the plaque has to leave the needle's eye clear. */
@media (max-height: 520px) and (orientation: landscape) {
  .controls { inset: auto auto 0.4rem 0.4rem; width: 56% }
}

@media (max-height: 520px) and (orientation: landscape), (max-height: 400px) {
  .controls { gap: 0.2rem 0.8rem; padding: 0.4rem 0.7rem }
  h2 { font-size: 1rem }
  [role=status] p { font-size: 0.78rem }
  button { min-height: 1.9rem; padding-block: 0 }
  li { width: 1.4rem; height: 1.4rem; font-size: 0.7rem }
}

/* The seams close up, to leave room beside them for the kink's time. */
@media (max-aspect-ratio: 1) and (max-width: 359px) {
  ol { gap: 0.1rem }
  li { width: 1.4rem; height: 1.4rem }
  .tally { font-size: 0.72rem }
}

/* These are the windows in which practice.css leaves the bench in the plaque. The rest then makes
   do with less, and keeps one height, so that the bench's buttons don't move as the words change. */
@media (max-aspect-ratio: 1), (width < 900px), (height < 620px) {
  .controls:has(:global(.bench)) {
    gap: 0.25rem 0.6rem;
    padding: 0.5rem 0.7rem;

    h2 { font-size: 1rem }
    [role=status] p { min-height: 2rem; font-size: 0.78rem; line-height: 1rem }
    button { min-height: clamp(1.9rem, 6vh, 2.7rem); padding-block: 0 }

    /* It's tall, so it stands to the left of the eye. */
    @media (orientation: landscape) {
      inset: auto auto 0.4rem 0.4rem;
      width: min(24rem, 50% + min(8vw, 13vh) - 0.6rem);
    }

    @media (orientation: landscape) and (max-width: 440px) { padding: 0.4rem }
  }
}

/* A high-contrast theme takes away backgrounds, and gives every border one color. */
@media (forced-colors: active) {
  .strain progress { --fill: CanvasText; forced-color-adjust: none; height: 0.75rem; border: 1px solid CanvasText; background: Canvas }
  .high progress { --fill: Highlight }
  progress::-webkit-progress-value { background: var(--fill) }

  li { background: Canvas }
  li[aria-current=true] { border: 4px solid Highlight }
}
