.bench { display: block; padding: 0; overflow: hidden }

ul {
  display: grid;
  grid-template-columns: repeat(5, minmax(0, 1fr));
  gap: clamp(0.25rem, 1vw, 0.75rem);
  margin: 0;
  padding: 1.25rem clamp(0.5rem, 2vw, 1rem) 1rem;
  background: linear-gradient(var(--card), var(--muted));
  list-style: none;
}

.pile { display: grid; align-content: start; text-align: center }
.pile b { margin-top: 0.4rem; color: var(--kind) }

.bottom-line { justify-content: space-between; margin: 0; padding: 0.75rem 1rem; border-top: 1px solid var(--border) }
.bottom-line p { margin: 0 }
.total { margin-inline-start: 0.35rem; font-size: 1.6rem; font-variant-numeric: tabular-nums }

.deadline { display: flex; gap: 0.4rem; margin: -0.5rem 1rem 0.75rem; font-size: 0.85rem }

@media (max-width: 40rem) {
  .bottom-line .button { flex: 1 0 100% }
  .deadline { margin-top: 0 }
  .pile, .pile small { font-size: 0.7rem; line-height: 1.3 }
}
