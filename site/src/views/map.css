.window {
  display: grid;
  align-content: center;
  min-height: 20rem;
  padding: 2rem 1.5rem;
  overflow-x: auto;
  border: 1px solid var(--border);
  border-radius: 10px;
  background: radial-gradient(var(--border) 1px, transparent 1px) 0 0 / 20px 20px, var(--card);
}

.map { position: relative; margin-inline: auto }
svg { position: absolute; max-width: none; overflow: visible; fill: none; stroke-linecap: round }

.pipe { stroke: var(--selected); stroke-width: 12 }
.stream { stroke: var(--primary-text); stroke-width: 2 }
.stream.departure { stroke-dasharray: 5 7 }

@media (prefers-reduced-motion: no-preference) {
  .stream.departure { animation: flow 0.8s linear 6 }
}

@keyframes flow {
  to { stroke-dashoffset: -12 }
}

.stop { position: absolute }

em {
  position: absolute;
  inset: auto 100% calc(50% + 8px) auto;
  padding-inline: 0.4rem;
  color: var(--warning);
  font-size: 0.76rem;
  line-height: 1.2;
  text-align: center;
}

.node {
  display: grid;
  grid-template-columns: minmax(0, 1fr);
  align-content: center;
  gap: 1px;
  width: 100%;
  height: 100%;
  padding: 0 0.85rem;
  border: 1px solid var(--input);
  border-radius: 10px;
  background: var(--card);
  line-height: 1.3;
  text-align: start;
}

.node:hover { box-shadow: 0 0 0 3px var(--accent) }
.node > * { overflow: hidden; text-overflow: ellipsis; white-space: nowrap }
.node small { font: 0.72rem/1.4 var(--font-ticket); opacity: 0.75 }
.node span { color: var(--tone); font-size: 0.78rem; font-weight: 600 }
.node span :global(svg) { display: inline; margin-inline-end: 0.3rem; vertical-align: -0.2em }

.node[data-status] { border-color: var(--tone); background: var(--tone-soft) }

.start:not([data-status]) {
  border-color: var(--primary);
  background: var(--primary);
  color: var(--primary-foreground);
  font-size: 1.05rem;
}

/* A phone has no room for columns, so it indents them. The sizes that are overridden are inline. */
@media (max-width: 40rem) {
  .window { min-height: 0; padding: 1rem }
  .map, .stop, em { width: auto !important; height: auto !important }
  .map { display: grid; grid-template-columns: minmax(0, 1fr); gap: 0.5rem; margin: 0 }
  .map > svg { display: none }

  .stop {
    left: 0 !important;
    top: 0 !important;
    position: relative;
    margin-left: calc(min(var(--column), 6) * 1.25rem);
  }

  .node { height: auto; padding-block: 0.5rem }
  em { position: static; display: block; padding: 0 0 0.2rem; text-align: start }

  .stop + .stop::before {
    content: "";
    position: absolute;
    inset: -0.5rem 100% 1.4rem -0.7rem;
    border: solid var(--primary-text);
    border-width: 0 0 2px 2px;
    border-bottom-left-radius: 6px;
  }
}
