.recall { border-inline-start: 4px solid var(--kind) }
.recall h2 { display: flex; align-items: center; gap: 0.4rem; color: var(--kind) }

.destinations {
  display: grid;
  grid-template-columns: repeat(auto-fit, minmax(9.5rem, 1fr));
  gap: 1.5rem;
  padding: 0;
  list-style: none;
}
.picture { width: 7.5rem }
h3 { margin: 0.5rem 0 0; color: var(--kind) }
li { margin: 0 }
li p { margin: 0.25rem 0 }

.matching { max-width: 44rem }
