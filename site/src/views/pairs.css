.guess {
  display: flex;
  flex-wrap: wrap;
  align-items: center;
  gap: 0.5rem;
  padding: 0.6rem 0.9rem;
  border: 1px solid var(--warning-mark);
  border-radius: 10px;
  background: var(--warning-soft);
}

p { flex: 1 1 16rem; margin: 0 }
