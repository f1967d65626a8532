.stack { --gap: 0.75rem }
.row { --gap: 0.5rem }
h2, p, footer { margin: 0 }
.stack :global(td) { white-space: normal }
