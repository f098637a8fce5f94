.notes { margin: 0; padding: 0; list-style: none }
.note { margin: 0; padding: 0.6rem 0; border-bottom: 1px solid var(--border); overflow-wrap: anywhere; break-inside: avoid }
h3 { margin: 0 }
p { margin: 0.15rem 0 0 }
.remark { font-style: italic }
