.compared { display: flex; flex-wrap: wrap; gap: 0.5rem 1.5rem; margin: 0 0 0.5rem }
.compared div { flex: none; min-width: 5.5rem; padding: 0; border: 0 }
.compared dd { font-size: 1.15rem }
.nil { color: var(--muted-foreground) }

/* Each column is as wide as its figures, so that none is cut off, on a screen or on paper. */
.comparison :global(table) { table-layout: auto; min-width: 0 !important }
.comparison :global(:is(col, th, td)) { width: auto !important; min-width: 0 !important }

@media print {
  .compared div { min-width: 0 }
}

@media screen and (width < 40rem) {
  .comparison :global(td:has(.nil)) { display: none }
  .figure { display: flex; align-items: baseline; gap: 0.5rem }
}
