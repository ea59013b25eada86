.summary {
  container-type: inline-size;
  position: fixed;
  z-index: 2;
  bottom: 1.5rem;
  right: 54%;
  display: grid;
  gap: 0.7rem;
  width: min(30rem, 45%);
  max-height: calc(100% - 2rem);
  overflow-y: auto;
  padding: 1.1rem 1.3rem 1.3rem;
  outline: 0;
}

h2 { margin: 0; font-family: var(--font-heading); font-size: 1.7rem; line-height: 1.1 }

p { margin: 0; color: var(--faded) }

strong { color: var(--hemp) }

h3 { margin: 0 0 -0.3em; color: var(--hemp); font-family: inherit; font-size: 0.85em; font-weight: 400 }

/* In a narrow box the list shrinks a little to keep its two columns, and then goes to one. A larger
   font's padding narrows the box, which mustn't make the words smaller. */
ol {
  --size-to-fit: calc(3.7cqi + (1rem - 16px) / 2);
  display: grid;
  grid-auto-flow: column;
  grid-template: repeat(3, 1fr) / 1fr 1fr;
  gap: 0.3em 0.5em;
  margin: 0 0 0.3rem;
  padding: 0;
  font-size: clamp(0.65rem, var(--size-to-fit), 0.92rem);
  list-style: none;
  counter-reset: seam;
}

li { display: grid; margin: 0; counter-increment: seam }

.seam {
  position: relative;
  display: flex;
  flex-wrap: wrap;
  gap: 0 0.4em;
  align-content: center;
  min-height: 24px;
  padding: 0.25em 1.3em 0.25em 1.5em;
  border: 1px solid rgb(248 236 210 / 0.3);
  border-radius: 0.5em;
  background: rgb(248 236 210 / 0.07);
  font-size: inherit;
  line-height: 1.2;
  text-align: start;
  cursor: pointer;
}

.seam:hover, .seam:focus-visible { border-color: var(--hemp); background: rgb(233 180 76 / 0.18) }
.seam::before { content: counter(seam); position: absolute; top: 50%; left: 0.5em; translate: 0 -50%; color: var(--hemp) }
.seam :global(svg) { position: absolute; top: 50%; right: 0.15em; translate: 0 -50%; color: var(--hemp) }
.motif { flex: 1 }
.motif::first-letter { text-transform: uppercase }
small { flex-basis: 100%; color: var(--faded); font-size: 0.92em }
.unsewn { flex: 1; color: var(--faded) }

@container (14.6rem < width < 19rem) {
  .seam { align-content: start; gap: 0 0.3em; padding-inline: 1.25em 0.3em }
  .seam::before { left: 0.35em }
  .seam :global(svg) { top: auto; bottom: 0.15em; translate: none }
}

@container (width <= 14.6rem) {
  ol { grid-auto-flow: row; grid-template: none / 1fr }
}

@media (max-width: 900px) {
  .summary { right: 50%; width: calc(50% - 0.4rem) }
}

@media (max-aspect-ratio: 1) {
  .summary { right: 50%; bottom: 0.75rem; translate: 50%; width: min(30rem, 100% - 1.5rem); max-height: 56% }
}

@media (max-width: 480px), (max-height: 520px) {
  .summary { gap: 0.4rem; bottom: 0.5rem; padding: 0.8rem 0.9rem; font-size: 0.88rem }
  h2 { font-size: 1.3rem }
  ol { margin: 0; font-size: clamp(0.65rem, var(--size-to-fit), 0.8rem) }
  .seam { padding-block: 0.1em }
  .row { gap: 0.25rem }
  p { font-size: 0.8rem }
  .row button { flex: auto; padding-inline: 0.2rem; font-size: 0.76rem }
}

/* A high-contrast theme leaves an icon its own color. */
@media (forced-colors: active) {
  .seam :global(svg) { color: inherit; stroke-width: 3 }
}
