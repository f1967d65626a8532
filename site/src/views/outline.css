section { display: grid; gap: 0.4rem; grid-template-columns: minmax(0, 1fr) }

.tree {
  max-height: 40rem;
  padding: 0.5rem;
  border: 1px solid var(--border);
  border-radius: 10px;
  background: var(--card);
}

/* A row grows if its badges have to wrap. */
.tree :global([role="treeitem"]) { height: auto; min-height: 1.75rem }

.part {
  padding-block: 0.15rem;
  display: flex;
  flex-wrap: wrap;
  align-items: center;
  gap: 0.1rem 0.45rem;
}

small { color: var(--muted-foreground); font: 0.72rem var(--font-ticket) }
em { color: var(--warning); font-size: 0.8rem }
