.stack { --gap: 0.75rem }
.row { --gap: 0.5rem }
footer { margin: 0 }
.stack :global(td) { white-space: normal }
.stack :global(tbody tr:has(:checked)) { --row-background: color-mix(in oklab, var(--primary) 12%, transparent) }
.tick { display: flex; align-items: center; gap: 0.75rem }
.tick input { flex: none; margin: 0 }
.tick button { display: flex; align-items: center; gap: 0.25rem; font: inherit }
