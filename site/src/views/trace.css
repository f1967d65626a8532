.trace { --gap: 1rem }
.finder { display: grid; width: min(19rem, 100%) }
.contents { --gap: 0.5rem 0.9rem; min-height: 2rem }
.concern { display: flex; align-items: center; gap: 0.3rem; font-weight: 600 }
