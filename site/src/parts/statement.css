.totals { display: grid; grid-template-columns: 1fr; align-content: start; gap: 0.35rem; margin: 0 }
.totals div { display: flex; justify-content: space-between; align-items: baseline; gap: 1rem }
dd { margin: 0; font-variant-numeric: tabular-nums }

.due { margin-top: 0.25rem; padding-top: 0.5rem; border-top: 2px solid; font-weight: 700 }
.due dt { color: inherit; font-weight: inherit }
.due dd { font-size: 1.6rem }
