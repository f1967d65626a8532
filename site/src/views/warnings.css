.finding {
  --tone: var(--muted-foreground);
  --tone-soft: var(--secondary);
  display: grid;
  grid-template-columns: auto minmax(0, 1fr);
  align-items: center;
  gap: 0.8rem;
  padding: 1rem 1.1rem;
  border: 1px solid var(--border);
  border-radius: 10px;
  background: var(--card);
}

.open {
  --tone: var(--destructive);
  --tone-soft: var(--destructive-soft);
  border-color: color-mix(in srgb, var(--tone) 35%, var(--card));
}

h3, p { margin: 0 }
h3 { font: 650 1rem/1.35 var(--font-sans) }
p { color: var(--muted-foreground) }

.symbol {
  display: grid;
  place-items: center;
  width: 2.5rem;
  height: 2.5rem;
  border-radius: 50%;
  background: var(--tone-soft);
  color: var(--tone);
}

.symbol :global(svg) { width: 1.3rem; height: 1.3rem }

.row { grid-column: 1 / -1 }
