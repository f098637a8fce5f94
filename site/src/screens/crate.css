.workspace { display: grid; grid-template-columns: 24rem minmax(0, 1fr); gap: 1.5rem; align-items: start }
.lines { --gap: 0.75rem; margin: 0; padding: 0; list-style: none; outline: none }
.invitation { padding: 2rem 1rem; border: 2px dashed var(--border); border-radius: var(--radius) }

@media (max-width: 58rem) {
  .workspace { grid-template-columns: minmax(0, 1fr) }
}
