.summary {
  container-type: inline-size;
  position: fixed;
  z-index: 2;
  bottom: 1.5rem;
  right: 54%;
  display: grid;
  gap: 0.7rem;
  width: min(30rem, 45%);
  max-height: calc(100% - 2rem);
  overflow-y: auto;
  padding: 1.1rem 1.3rem 1.3rem;
  border: 1px solid rgb(248 236 210 / 0.16);
  border-radius: 1rem;
  outline: 0;
  background: var(--plaque);
}

h2 { margin: 0; font-family: var(--font-heading); font-size: 1.7rem; line-height: 1.1 }

p { margin: 0; color: var(--faded) }

strong { color: var(--hemp) }

/* In a narrow box the list shrinks a little to keep its two columns, and then goes to one. */
ol {
  columns: 2 11em;
  column-gap: 1.4em;
  margin: 0 0 0.3rem;
  padding: 0;
  font-size: clamp(0.65rem, 4.25cqi, 0.92rem);
  list-style: none;
  counter-reset: seam;
}

li { display: flex; flex-wrap: wrap; gap: 0 0.45rem; margin: 0; padding: 0.3rem 0; border-top: 1px solid rgb(248 236 210 / 0.12); break-inside: avoid }
li::before { content: counter(seam); counter-increment: seam; color: var(--hemp) }
.motif { flex: 1 }
.motif::first-letter { text-transform: uppercase }
small { flex-basis: 100%; color: var(--faded); text-align: end }
.unsewn { color: var(--faded) }

@media (max-width: 900px) {
  .summary { right: 50%; width: calc(50% - 0.4rem) }
}

@media (max-aspect-ratio: 1) {
  .summary { right: 50%; bottom: 0.75rem; translate: 50%; width: min(30rem, 100% - 1.5rem); max-height: 50% }
}

@media (max-width: 480px), (max-height: 520px) {
  .summary { gap: 0.4rem; bottom: 0.5rem; padding: 0.8rem 0.9rem; font-size: 0.88rem }
  h2 { font-size: 1.3rem }
  ol { column-gap: 1em; font-size: clamp(0.65rem, 4.25cqi, 0.8rem) }
  li { padding: 0.15rem 0 }
  .row { gap: 0.4rem }
  p { font-size: 0.8rem }
  button { flex: auto; padding-inline: 0.3rem; font-size: 0.78rem }
}
