@import "stet/look";

@palette { color: #1f5c4a; gray: warm }

:root {
  --font-heading: "Iowan Old Style", "Palatino Linotype", Palatino, Georgia, "Liberation Serif", serif;
  --font-ticket: ui-monospace, "SF Mono", Menlo, Consolas, "Liberation Mono", monospace;
  --counter: light-dark(#f5f1e8, #171614);

  /* Cards and tickets are paper, in the dark too. */
  --paper: #fffdf7;
  --paper-ink: #24211c;
  --paper-gray: #665f54;
  --paper-green: #1f5c4a;
  --red-pen: #c0261c;
  --paper-shadow: 0 1px 2px #0002, 0 8px 20px -10px #3b2d1466;
}

@media screen {
  html, body { background: var(--counter) }
}

@page { margin: 12mm }

h1, h2 { font-family: var(--font-heading); letter-spacing: -0.01em }

/* A small heading over a card, a list or a ticket. */
.eyebrow {
  margin: 0;
  color: var(--muted-foreground);
  font: 600 0.72rem/1.4 var(--font-sans);
  letter-spacing: 0.08em;
  text-transform: uppercase;
}

/* A status sets the two colors of whatever shows it. */
[data-status] { --tone: var(--muted-foreground); --tone-soft: var(--secondary) }

[data-status="wrong"], [data-status="no_card"], [data-status="off_station"] {
  --tone: var(--destructive);
  --tone-soft: var(--destructive-soft);
}

[data-status="unconfirmed"], [data-status="unconfirmed_words"], [data-status="stray"] {
  --tone: var(--warning);
  --tone-soft: var(--warning-soft);
}

[data-status="to_print"], [data-status="printed"] {
  --tone: light-dark(#22589e, #8fb8f0);
  --tone-soft: light-dark(#e4eefb, #1c2b40);
}
[data-status="right"] { --tone: var(--success); --tone-soft: var(--success-soft) }

dialog.roomy { width: min(56rem, 100vw - 2rem); max-width: none }

/* Checkboxes that are drawn as chips, in the editors for cards and labels. */
.chips { display: flex; flex-flow: row wrap; gap: 0.35rem; margin: 0; padding: 0; border: 0 }

.chips label {
  display: flex;
  align-items: center;
  gap: 0.4rem;
  padding: 0.25rem 0.65rem 0.25rem 0.5rem;
  border: 1px solid var(--border);
  border-radius: 6px;
  font-weight: 400;
}

.chips label:has(:checked) { border-color: var(--ring); background: var(--selected) }

.chips label:has(:disabled:not(:checked)) {
  color: var(--muted-foreground);
  text-decoration: line-through;
}

.chips input { margin: 0 }

/* The heading of a screen, with its buttons. */
.masthead {
  display: flex;
  flex-wrap: wrap;
  align-items: center;
  justify-content: space-between;
  gap: 0.75rem 2rem;
}

.masthead h1 { margin: 0; font-size: clamp(1.5rem, 4vw, 2rem); line-height: 1.15 }
.masthead hgroup p { margin: 0.25rem 0 0; color: var(--muted-foreground) }

.panel {
  padding: 1rem 1.1rem;
  border: 1px solid var(--border);
  border-radius: 10px;
  background: var(--card);
}

/* A sentence that needs an answer, and the buttons that give one. */
.prompt {
  display: flex;
  flex-wrap: wrap;
  align-items: center;
  gap: 0.5rem;
  padding: 0.6rem 0.9rem;
  border: 1px solid color-mix(in srgb, var(--tone) 45%, transparent);
  border-radius: 10px;
  background: var(--tone-soft);
}

.prompt p { flex: 1 1 16rem; margin: 0 }

/* The look's plain buttons are gray, which is lost against the counter. */
:is(.row, .prompt, .masthead) > button:not(.primary, .ghost) {
  background: var(--card);
  box-shadow: inset 0 0 0 1px var(--input);

  &:hover { background: var(--secondary) }
}
