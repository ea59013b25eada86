.toolbar { position: fixed; top: 0.6rem; right: 0.7rem; display: flex; gap: 0.2rem }

.toolbar > button { width: 2.6rem; height: 2.6rem; color: var(--cream); font-size: 1.1rem }
