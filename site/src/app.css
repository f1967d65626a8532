.bar {
  display: flex;
  flex-wrap: wrap;
  align-items: center;
  gap: 0 2rem;
  min-height: 3.5rem;
  padding-inline: max(1.5rem, 50% - 42rem);
  border-bottom: 1px solid var(--border);
  background: var(--card);
}

.name {
  display: flex;
  align-items: center;
  gap: 0.4rem;
  margin: 0;
  color: var(--primary-text);
  font: 700 1.2rem var(--font-heading);
  white-space: nowrap;
}

.name em { font-weight: 400 }

.history { display: flex; margin-inline-start: auto }

main { max-width: 87rem; margin-inline: auto; padding: 1.25rem 1.5rem 4rem }

@media (max-width: 52rem) {
  .bar { gap: 0 0.5rem; padding-inline: 1rem }
  main { padding-inline: 1rem }
}
