.bar {
  display: flex;
  flex-wrap: wrap;
  align-items: center;
  gap: 0 2rem;
  min-height: 3.5rem;
  padding-inline: max(1.5rem, 50% - 42rem);
  border-bottom: 1px solid var(--border);
  background: var(--card);
}

.name {
  display: flex;
  align-items: center;
  gap: 0.4rem;
  margin: 0;
  color: var(--primary-text);
  font: 700 1.2rem var(--font-heading);
  white-space: nowrap;
}

.name em { font-weight: 400 }

.screens { align-self: stretch; border: 0; box-shadow: none }
.screens :global([role="tab"]) { height: auto; font-size: 0.95rem }

.count {
  min-width: 1.3rem;
  padding: 0 0.35rem;
  border-radius: 1rem;
  background: var(--primary);
  color: var(--primary-foreground);
  font-size: 0.75rem;
  line-height: 1.3rem;
}

.history { display: flex; align-items: center; margin-inline-start: auto }

.alert { margin-bottom: 1rem }

main { max-width: 87rem; margin-inline: auto; padding: 1.25rem 1.5rem 4rem }

@media (max-width: 52rem) {
  .bar { gap: 0 0.5rem; padding: 0.5rem 1rem 0 }
  .screens { order: 1; width: 100%; min-height: 2.5rem }
  main { padding-inline: 1rem }
}

@media print {
  .screen { display: none }
}
