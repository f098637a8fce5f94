.note-form { display: grid; gap: 1rem; max-width: none }
input { width: 100%; min-width: 0 }
footer { margin: 0 }

.heading { display: grid; grid-template-columns: 1fr 2fr; gap: 0.35rem 1rem }
.remark { grid-area: 1 / 2 }

.answer {
  display: grid;
  grid-template-columns: minmax(0, 1fr) repeat(4, 7.5rem);
  align-items: end;
  gap: 0.5rem;
  margin: 0;
  padding: 0.75rem 0 0;
  border: 0;
  border-top: 1px solid var(--border);
  border-radius: 0;
}
.unanswered { white-space: nowrap }
.field-error { grid-column: 1 / -1; margin: 0 }

@media (max-width: 58rem) {
  .answer { grid-template-columns: 1fr 1fr }
  .about { grid-column: 1 / -1 }
  .heading { grid-template-columns: 1fr }
  .remark { grid-area: auto }
}
