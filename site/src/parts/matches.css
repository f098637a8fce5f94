.matches { display: grid; gap: 0.5rem; padding: 0.65rem 0.75rem; border-radius: var(--radius); background: var(--muted) }
p { margin: 0; font-size: 0.8rem }

.recalled { display: flex; gap: 0.35rem; color: var(--kind) }

.match { display: grid; grid-template-columns: 1fr auto; gap: 0.15rem 0.5rem; font-size: 0.8rem }
.match :global(.balance) { grid-column: 1 / -1 }
