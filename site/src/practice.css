/* It's the top of the plaque, except in a window with room for it under the title. */
.bench {
  --bench-button: 1.9rem;
  grid-column: 1 / -1;
  display: grid;
  gap: 0.35rem;
  min-width: 0;
  padding-bottom: 0.4rem;
  border-bottom: 1px solid rgb(248 236 210 / 0.16);
  color: var(--faded);
  font-size: 0.78rem;
  line-height: 1.2;
  cursor: auto;
}

.picker { display: flex; gap: 0.3rem 0.6rem; align-items: center }

h3 { margin: 0; color: var(--hemp); font-family: var(--font-heading); font-size: 1.25em }

.needles { flex: 1; display: flex; gap: 0.2rem; min-width: 0; margin: 0; padding: 0; overflow: visible; border: 0; box-shadow: none }

.needles :global([role=tab]) {
  flex: 1;
  justify-content: center;
  min-width: 0;
  height: var(--bench-button);
  min-height: 0;
  margin: 0;
  padding: 0;
  border: 1px solid rgb(248 236 210 / 0.3);
  border-radius: 1rem;
  box-shadow: none;
  color: var(--cream);
  font-size: 1.05em;
  font-weight: 700;
}

.needles :global([aria-selected=true]) { border-color: var(--hemp); background: var(--hemp); color: var(--night) }

.record { display: grid; gap: 0.3rem; margin: 0; padding: 0 }

.counts { display: flex; justify-content: space-between; margin: 0 }
.counts div { display: flex; gap: 0.35em; align-items: baseline }
dt { color: inherit; font: inherit }
dd { margin: 0; color: var(--cream); font-size: 1.1em; font-weight: 700; font-variant-numeric: tabular-nums }

.tools { display: flex; flex-wrap: wrap; gap: 0.3rem; align-items: center }
.tools button { flex: auto; min-height: var(--bench-button); padding: 0 0.4rem; font-size: inherit }

@media (max-height: 520px) {
  .bench { --bench-button: 1.5rem; gap: 0.2rem; padding-bottom: 0.25rem; font-size: 0.72rem }
  .record { gap: 0.1rem }
}

@media (min-width: 900px) and (min-height: 620px) and (orientation: landscape) {
  .bench {
    --bench-button: 2.1rem;
    position: fixed;
    inset: var(--under-title);
    gap: 0.8rem;
    width: 15.5rem;
    padding: 0.8rem 0.9rem 0.9rem;
    border: 1px solid rgb(248 236 210 / 0.16);
    border-radius: 1rem;
    background: var(--plaque);
    font-size: 0.85rem;
  }

  .picker { display: grid; gap: 0.5rem }
  h3 { font-size: 1.4rem }
  .record { gap: 0.7rem }
  .counts div { flex-direction: column-reverse; gap: 0 }
  dd { font-size: 1.4rem }
  .tools { gap: 0.5rem }
}
