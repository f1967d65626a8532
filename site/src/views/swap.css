.stack { --gap: 0.75rem }
p { margin: 0 }

.option {
  display: flex;
  flex-wrap: wrap;
  align-items: end;
  justify-content: space-between;
  gap: 0.6rem 1rem;
  padding: 0.9rem 1rem;
  border: 1px solid var(--border);
  border-radius: 10px;
}

.made { align-items: center }
.outcome { display: grid; gap: 0.6rem; width: 100% }
.outcome p { display: flex; align-items: center; gap: 0.4rem; color: var(--tone); font-weight: 550 }
.close { align-self: end; justify-self: end }
