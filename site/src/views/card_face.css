.face {
  display: grid;
  align-content: center;
  justify-items: center;
  gap: 0.65rem;
  min-height: 11.5rem;
  padding: 1.4rem 1.3rem;
  border-radius: 4px;
  outline: 3px double color-mix(in srgb, var(--paper-green) 55%, transparent);
  outline-offset: -9px;
  background: var(--paper);
  box-shadow: var(--paper-shadow);
  color: var(--paper-ink);
  font-family: var(--font-heading);
  text-align: center;
  overflow-wrap: anywhere;
}

p, ul { margin: 0 }

ul {
  display: flex;
  flex-wrap: wrap;
  justify-content: center;
  align-items: center;
  gap: 0.3rem 0.7rem;
  padding: 0;
  list-style: none;
}

li { display: flex; align-items: center; gap: 0.25rem; margin: 0 }

.title { font-size: 1.5rem; font-weight: 700; line-height: 1.15 }
.title.false { text-decoration: underline wavy var(--red-pen) 1.5px; text-underline-offset: 0.2em }

.promises { gap: 0.3rem }

.promises li {
  padding: 0.1rem 0.6rem;
  border: 1px solid;
  border-radius: 1rem;
  color: var(--paper-green);
  font: 600 0.7rem/1.6 var(--font-sans);
  letter-spacing: 0.04em;
  text-transform: uppercase;
}

.allergens { font-size: 1.02rem; font-weight: 700 }
.lead { color: var(--paper-gray); font-style: italic; font-weight: 400 }

.caution {
  padding: 0.25rem 0.6rem;
  border-block: 1px solid;
  font: 600 0.8rem/1.35 var(--font-sans);
}

/* The red pen. */
del { position: relative; color: inherit; text-decoration: none }

del::after {
  content: "";
  position: absolute;
  inset: 45% -0.5rem auto;
  border-top: 2.5px solid var(--red-pen);
  border-radius: 2px;
  rotate: -3deg;
}

ins {
  padding: 0.05rem 0.6rem;
  border: 2px solid;
  border-radius: 60% 45% 55% 45% / 55% 60% 45% 60%;
  background: none;
  color: var(--red-pen);
  font-style: italic;
  text-decoration: none;
  rotate: -4deg;
}
