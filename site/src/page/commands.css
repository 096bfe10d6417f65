/* The buttons share one row, which wraps, so that none can cover another. */
.bar {
  position: absolute;
  inset: 0.5rem 0.5rem auto;
  display: flex;
  flex-wrap: wrap;
  align-items: start;
  justify-content: space-between;
  gap: 0.25rem;
  container-type: inline-size;
  pointer-events: none;
}

.bar > * { pointer-events: auto }
.tools { display: flex; gap: 0.25rem }
.zoom > :global(div) { position: static }

@container (width < 33rem) {
  .label { position: absolute; width: 1px; height: 1px; overflow: hidden; clip-path: inset(50%) }
}

/* A second row would take sky from the panels, so Hint gives up its icon to keep them all in one. */
@container (width < 21rem) {
  .hint { min-width: 2.75rem; padding-inline: 0.25rem }
  .hint > :global(svg) { display: none }
}

/* In a small window on its side, any gaps would push Help over the logbook. */
@container (width < 12rem) {
  .tools { gap: 0 }
}
