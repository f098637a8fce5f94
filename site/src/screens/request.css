.signed { align-content: end; gap: 0.35rem }
.signature { border-bottom: 1px solid var(--border); font: italic 1.75rem var(--font-heading); overflow-wrap: anywhere }

@media print {
  header, .reopen-first { display: none }
}
