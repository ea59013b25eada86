/* It's centered on 47% of the window's width by its margins, since a transform would keep a fixed
   child inside it. While the bench is in this plaque, practice.css makes the rest of it smaller. */
.controls {
  position: absolute;
  inset: auto 6% 1rem 0;
  margin-inline: auto;
  display: grid;
  grid-template-columns: minmax(var(--shortest-bar), 1fr) auto;
  gap: 0.5rem 1.1rem;
  align-items: center;
  width: min(31rem, 100% - 1.5rem);
  padding: 0.8rem 1.1rem 0.9rem;
}

[role=status] { grid-column: 1 / -1 }

h2 { margin: 0; font-family: var(--font-heading); font-size: 1.4rem; line-height: 1.25 }

[role=status] p { margin: 0.2rem 0 0; color: var(--faded); font-size: 0.92rem; line-height: 1.3 }

button { min-height: 2.7rem; font-weight: 700; line-height: 1; white-space: normal }
button.held { translate: 0 2px; filter: brightness(0.85) }

kbd { border: 1px solid rgb(0 0 0 / 0.35); background: none; color: inherit; font-size: 0.7rem }

@media (hover: none), (max-width: 480px) {
  kbd { display: none }
}

/* This keeps the plaque from jumping as its words change, and the picture with it. */
@media (max-width: 520px), (max-width: 760px) and (min-height: 521px) {
  [role=status] p { min-height: 2lh }
}

@media (max-aspect-ratio: 1) {
  .controls { inset: auto 0 0.75rem }
}

/* On a phone that's held sideways, the plaque has to leave the needle's eye clear. */
@media (max-height: 520px) and (orientation: landscape) {
  .controls { inset: auto auto 0.4rem 0.4rem; width: 56% }
}

@media (max-height: 520px) and (orientation: landscape), (max-height: 400px) {
  .controls { gap: 0.2rem 0.8rem; padding: 0.4rem 0.7rem }
  h2 { font-size: 1rem }
  [role=status] p { font-size: 0.78rem }
  button { min-height: 1.9rem; padding-block: 0 }
}
