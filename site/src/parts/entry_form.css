.entry { display: grid; gap: 1rem }
h2 { margin: 0 }
footer { margin: 0; padding: 0; border: 0 }

.batch-field { display: grid; gap: 0.35rem }

.amounts { display: grid; grid-template-columns: 1.15fr 1fr 1fr; gap: 0.35rem 0.5rem }
.amounts input { width: 100%; min-width: 0 }
.amounts small { grid-column: 1 / -1 }

fieldset { display: grid; gap: 0.35rem; margin: 0; padding: 0; border: 0 }
legend { margin-bottom: 0.35rem; padding: 0; font-size: inherit; font-weight: 500 }

.choices { display: grid; grid-template-columns: auto auto; gap: 0.4rem }
.choices.three { grid-template-columns: repeat(3, auto) }
.choices label {
  padding: 0.5rem 0.6rem;
  border: 1px solid var(--border);
  border-radius: var(--radius);
  font-size: 0.85rem;
  cursor: pointer;
}
.choices label:has(:checked) {
  border-color: var(--primary);
  background: color-mix(in oklab, var(--primary) 10%, var(--card));
}
