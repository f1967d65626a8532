hgroup { display: flex; flex-flow: row wrap; align-items: center; gap: 0 0.75rem }
hgroup p:last-child { width: 100% }
.masthead hgroup .others { color: var(--warning); font-size: 0.85rem }

.causes { display: flex; flex-wrap: wrap; align-items: center; gap: 0.5rem }

.cause {
  display: grid;
  grid-template-columns: auto 1fr;
  align-items: center;
  gap: 0 0.55rem;
  padding: 0.4rem 0.75rem 0.4rem 0.6rem;
  border: 1px solid var(--border);
  border-radius: 10px;
  background: var(--card);
  line-height: 1.3;
  text-align: start;
}

.cause:hover { border-color: var(--destructive) }
.cause :global(svg) { grid-row: span 2; width: 1.3rem; height: 1.3rem; color: var(--destructive) }
.cause b { font-weight: 600 }
.cause small { color: var(--muted-foreground); font-size: 0.76rem }

.empty { margin-top: 3rem }
