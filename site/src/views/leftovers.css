.leftovers { --gap: 0.75rem }
p { margin: 0 }
.leftovers :global(tr) { --row-background: var(--card) }
.leftovers :global(td) { white-space: normal }
