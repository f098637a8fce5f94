.balance { display: flex; min-width: 5rem; height: 0.5rem; overflow: hidden; border-radius: 1rem }
.balance, i { background: var(--border) }
.returned { background: var(--muted-foreground) }
.in-crate { background: var(--highlight) }

.key { --gap: 1rem; margin: 0; font-size: 0.8rem }
.key span { display: flex; align-items: center; gap: 0.35rem }
i { width: 0.9rem; height: 0.5rem; border-radius: 1rem }
