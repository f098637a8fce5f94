@import "stet/look";

@palette { color: #0f6b5c; gray: warm }

:root {
  --font-heading: "Iowan Old Style", "Palatino Linotype", Georgia, serif;
  --font-code: ui-monospace, "SF Mono", Consolas, "Liberation Mono", monospace;
  --highlight: light-dark(#17a589, #3fd0b2);
}

h1 { font-size: 2rem }

.batch { font-family: var(--font-code); white-space: nowrap }

.two-lines { display: grid }
.two-lines > small { color: var(--muted-foreground); font-weight: normal }

/* Each kind has one color, wherever it's drawn. */
.kind-restock { --kind: light-dark(#1d7040, #6fd397) }
.kind-cold { --kind: light-dark(#1762ad, #7dbcf7) }
.kind-recall { --kind: light-dark(#b8232b, #ff8f8f) }
.kind-disposal { --kind: light-dark(#8a5600, #f0bc5e) }
.kind-stays { --kind: light-dark(#625d57, #b8b2aa) }

.kind-tag {
  display: inline-flex;
  align-items: center;
  gap: 0.3rem;
  padding: 0.1rem 0.55rem;
  border-radius: 1rem;
  background: color-mix(in oklab, var(--kind) 13%, var(--card));
  color: var(--kind);
  font-size: 0.8rem;
  font-weight: 600;
  white-space: nowrap;
}

/* The foot of a return has its totals beside its declaration. */
.closing {
  display: grid;
  grid-template-columns: repeat(auto-fit, minmax(min(18rem, 100%), 1fr));
  gap: 1.5rem 4rem;
  break-inside: avoid;
}

@media print {
  tr { break-inside: avoid }

  /* The statement's fixed columns would leave its reasons no room. */
  .statement :is(col, th, td) { width: auto !important; min-width: 0 !important }
}
