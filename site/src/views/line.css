.line {
  display: grid;
  grid-template-columns: 19rem minmax(0, 1fr);
  align-items: start;
  gap: 1.25rem 2rem;
}

.summary { grid-column: 1 / -1 }

nav {
  padding: 0.2rem 0.5rem 0.5rem;
  border: 1px solid var(--border);
  border-radius: 10px;
  background: var(--card);
}

nav h2 { padding: 0.7rem 0.6rem 0.2rem }
ul, li { margin: 0; padding: 0; list-style: none }

.place {
  display: grid;
  grid-template-columns: auto 1fr;
  align-items: center;
  gap: 0 0.65rem;
  width: 100%;
  padding: 0.3rem 0.6rem;
  border-radius: 6px;
  color: var(--tone);
  line-height: 1.3;
  text-align: start;
}

.place:hover { background: var(--muted) }
.place[aria-current="true"] { background: var(--tone-soft); box-shadow: inset 3px 0 var(--tone) }
.place :global(svg) { grid-row: span 2; width: 1.15rem; height: 1.15rem }
.place b { color: var(--foreground); font-weight: 550; overflow-wrap: anywhere }
.place small { color: inherit; font-size: 0.78rem }
.place[data-status="pulled"] b { color: inherit; text-decoration: line-through }

article {
  display: grid;
  grid-template-columns: minmax(0, 1fr);
  gap: 1.1rem;
  position: relative;
  outline: none;
}

#place-top { position: absolute; top: -1rem }
.back { display: none; justify-self: start }

@media (min-width: 52.01rem) {
  nav { position: sticky; top: 1rem; max-height: calc(100vh - 2rem); overflow-y: auto }
}

/* A phone shows the list or the dish, and not both. */
@media (max-width: 52rem) {
  .line { grid-template-columns: minmax(0, 1fr) }
  .has-choice :is(nav, .summary), .line:not(.has-choice) article { display: none }
  .back { display: inline-flex }
}
