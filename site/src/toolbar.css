.toolbar { position: fixed; top: 0.6rem; right: 0.7rem; display: flex; gap: 0.2rem }

.toolbar > button { width: 2.6rem; height: 2.6rem; color: var(--cream); font-size: 1.1rem }

h2 { font-family: var(--font-heading); font-size: 1.7em }

ul { display: grid; gap: 0.5rem; margin-block: 0.8rem; padding-left: 1.2rem }

b { color: var(--hemp) }

/* The button takes the focus, so if it were out of sight the browser would scroll down to it. */
footer { position: sticky; bottom: -1.5rem; margin-block: 0 -1.5rem; padding-block: 0.7rem 1rem; background: inherit }
footer button { flex: initial; white-space: normal }

/* A high-contrast theme recolors the icons, but not the sky behind them. */
@media (forced-colors: active) {
  .toolbar > button { background: ButtonFace }
}
