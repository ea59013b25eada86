.tally {
  --seam-size: 1.8rem;
  --seam-text: 0.85rem;
  --seam-gap: 0.3rem;
  position: fixed;
  inset: var(--under-title);
  display: grid;
  gap: 0.35rem;
  width: min-content;
  color: var(--faded);
  font-size: 0.9rem;
}

/* Where the kink's time doesn't fit beside the count, all of it goes on the next line. */
.tally span { white-space: nowrap }

.seams { display: flex; gap: var(--seam-gap); margin: 0; padding: 0; list-style: none }

.seams > li {
  display: grid;
  place-items: center;
  width: var(--seam-size);
  height: var(--seam-size);
  margin: 0;
  border: 2px dashed rgb(248 236 210 / 0.3);
  border-radius: 50%;
  background: rgb(14 15 32 / 0.6);
  font-size: var(--seam-text);
  font-weight: 700;
}

.seams > [aria-current=true] { border-color: var(--hemp) }
.seams > .sewn { border: 0; background: var(--hemp); color: var(--night) }
.seams > .empty-seam { background: var(--madder) }

/* In a small window, the kink's time lies over the lighthouse or the giant's face. */
@media (orientation: landscape) {
  .tally p:has(span) { width: min-content; padding: 0.25rem 0.5rem; border-radius: 0.5rem; background: var(--plaque); line-height: 1.25 }
}

/* In the upright picture the giant's hat is under the title, so the tally goes in the plaque. */
@media (max-aspect-ratio: 1) {
  .tally {
    --seam-size: 1.45rem;
    --seam-text: 0.75rem;
    position: static;
    grid-column: 1 / -1;
    display: flex;
    justify-content: space-between;
    align-items: center;
    width: auto;
    font-size: 0.8rem;
  }

  /* Two lines take no more height than the seams, so the plaque doesn't jump as a strand is lost. */
  .tally p { margin-block: -0.2rem; line-height: 1.1; text-align: right }

  /* The seams close up, to leave room beside them for the kink's time. */
  @media (max-width: 359px) {
    .tally { --seam-size: 1.4rem; --seam-gap: 0.1rem; font-size: 0.72rem }
  }
}

/* A short window has smaller seams. */
@media (max-height: 520px) and (orientation: landscape), (max-height: 400px) {
  .tally { --seam-size: 1.4rem; --seam-text: 0.7rem }
}

/* A high-contrast theme takes away backgrounds, and gives every border one color. */
@media (forced-colors: active) {
  .seams > li { background: Canvas }
  .seams > [aria-current=true] { border: 4px solid Highlight }
}
