header {
  display: flex;
  flex-wrap: wrap;
  align-items: end;
  justify-content: space-between;
  gap: 0.5rem 1rem;
}

h2 { margin: 0; font-size: 1.7rem; line-height: 1.15; overflow-wrap: anywhere }

.verdict {
  display: flex;
  align-items: center;
  gap: 0.4rem;
  margin: 0;
  padding: 0.3rem 0.8rem;
  border-radius: 1rem;
  background: var(--tone-soft);
  color: var(--tone);
  font-weight: 600;
}

.papers { display: grid; grid-template-columns: repeat(auto-fit, minmax(16rem, 1fr)); gap: 1.25rem }
figure { display: grid; grid-template-rows: auto 1fr; gap: 0.4rem; margin: 0 }
figcaption { display: flex; align-items: center; justify-content: space-between; height: 1.6rem }

.gap {
  display: grid;
  place-content: center;
  min-height: 11.5rem;
  margin: 0;
  padding: 1rem;
  border: 2px dashed var(--input);
  border-radius: 4px;
  color: var(--muted-foreground);
  text-align: center;
}

.pulled { opacity: 0.6 }
.new figcaption { color: light-dark(#22589e, #8fb8f0) }

@media (prefers-reduced-motion: no-preference) {
  .new { animation: set-down 0.35s ease-out }
}

@keyframes set-down {
  from { opacity: 0; translate: 0 -0.75rem; rotate: 2deg }
}
