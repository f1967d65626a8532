.sheets { --gap: 1.25rem; padding: 0; border: 0 }
.panel, .panel .stack { --gap: 0.75rem }
.row { --gap: 0.5rem }
p { margin: 0 }
.panel :global(tr) { --row-background: var(--card) }
.panel :global(td) { white-space: normal }
