.strain { container-type: inline-size; display: flex; gap: 0.5rem; align-items: center; color: var(--faded); font-size: 0.78rem }

/* The labels give way to the bar, and then the button's words take two lines. */
@container (width < 8rem) {
  .strain span { display: none }
}

progress {
  --fill: var(--hemp);
  flex: 1 0 var(--shortest-bar);
  width: 0;
  height: 0.5rem;
  overflow: hidden;
  border: 0;
  border-radius: 1rem;
  background: #35344f;
  appearance: none;
}

.high progress { --fill: var(--madder) }
progress::-webkit-progress-bar { height: 100%; background: none }
progress::-webkit-progress-value {
  height: 100%;
  background: repeating-linear-gradient(120deg, var(--fill) 0 7px, rgb(0 0 0 / 0.4) 7px 9px), var(--fill);
  transition: none;
}
progress::-moz-progress-bar { background: var(--fill) }

/* A high-contrast theme takes away backgrounds. */
@media (forced-colors: active) {
  .strain progress { --fill: CanvasText; forced-color-adjust: none; height: 0.75rem; border: 1px solid CanvasText; background: Canvas }
  .high progress { --fill: Highlight }
  progress::-webkit-progress-value { background: var(--fill) }
}
