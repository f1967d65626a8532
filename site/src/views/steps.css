/* Whatever holds a chain sets its colors, as --tone and --tone-soft. */
.chain {
  display: flex;
  flex-wrap: wrap;
  grid-column: 1 / -1;
  gap: 0.6rem 0;
  margin: 0;
  padding: 0;
  list-style: none;
}

.chain li { display: flex; align-items: center; margin: 0 }

.step {
  display: grid;
  align-content: center;
  justify-content: start;
  gap: 0;
  min-height: 2.9rem;
  padding: 0.3rem 0.75rem;
  border: 1px solid var(--input);
  border-radius: 8px;
  line-height: 1.25;
  text-align: start;
}

button.step:hover { box-shadow: 0 0 0 3px var(--accent) }
.step b { font-weight: 550 }
.step small { color: var(--muted-foreground); font: 0.72rem/1.4 var(--font-ticket) }
li:first-child .step { border-color: var(--tone); background: var(--tone-soft); color: var(--tone) }
li:last-child .step { border-color: var(--foreground) }

/* An arrow is the bottom edge of the box that holds its remark. */
.arrow {
  position: relative;
  align-self: start;
  min-width: 2.4rem;
  height: calc(1.45rem + 1px);
  padding: 0.15rem 0.9rem 0 0.6rem;
  border-bottom: 2px solid;
  color: var(--tone);
  font-size: 0.76rem;
  font-style: italic;
  white-space: nowrap;
}

.arrow.departure { border-bottom-style: dashed }

.arrow::after {
  content: "";
  position: absolute;
  inset: auto 0 -6px auto;
  width: 8px;
  height: 10px;
  background: currentColor;
  clip-path: polygon(0 0, 100% 50%, 0 100%);
}

/* On a phone, a chain runs down the screen. */
@media (max-width: 40rem) {
  .chain, .chain li { flex-direction: column; align-items: stretch; gap: 0 }

  .arrow {
    height: 1.9rem;
    margin-inline-start: 1.2rem;
    padding-top: 0.3rem;
    border-bottom: 0;
    border-left: 2px solid;
  }

  .arrow.departure { border-left-style: dashed }
  .arrow::after { inset: auto auto -1px -5px; rotate: 90deg }
}
