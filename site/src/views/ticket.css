.ticket {
  padding: 1rem 1.1rem 1.5rem;
  background: #fff;
  box-shadow: inset 0 0 0 1px #0000000f;
  color: var(--paper-ink);
  font: 0.8rem/1.45 var(--font-ticket);

  /* The torn edge. */
  mask: conic-gradient(from -45deg at bottom, #0000, #000 1deg 89deg, #0000 90deg) 50% / 12px 100%;
}

p, ul, li { margin: 0 }

ul {
  margin-top: 0.5rem;
  padding: 0.5rem 0 0;
  border-top: 1px dashed var(--paper-gray);
  list-style: none;
}

.batch, li { display: flex; justify-content: space-between; gap: 1rem }
li { margin-inline: -0.35rem; padding: 0.15rem 0.35rem }
b { text-transform: uppercase }
span { color: var(--paper-gray); text-align: end }

.denied { background: #fdebe7; color: var(--red-pen) }
.denied span { color: inherit }
