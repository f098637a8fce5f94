.line { padding: 0.85rem 1rem 0.25rem }
.correcting { outline: 2px solid var(--primary) }
header { display: grid; grid-template-columns: 1fr auto auto; gap: 0; align-items: start; margin-bottom: 0.6rem }
h3 { margin: 0; font-family: var(--font-sans); font-size: 1rem }
h3 .batch { margin-inline-start: 0.25rem; font-size: 0.875rem; font-weight: normal }

.portion {
  display: grid;
  grid-template: "where why credit" / 8.25rem 1fr auto;
  gap: 0.35rem 0.75rem;
  padding: 0.6rem 0;
  border-top: 1px dashed var(--border);
}
.where { grid-area: where }
.why { grid-area: why }
.credit { grid-area: credit }

@media (max-width: 40rem) {
  .portion { grid-template: "where credit" "why why" / 1fr auto }
}
