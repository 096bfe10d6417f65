/* The buttons share one row, which wraps, so that none can cover another. */
.bar {
  position: absolute;
  inset: 0.5rem 0.5rem auto;
  display: flex;
  flex-wrap: wrap;
  align-items: start;
  justify-content: space-between;
  gap: 0.25rem;
  container-type: inline-size;
  pointer-events: none;
}

.bar > * { pointer-events: auto }
.tools { display: flex; gap: 0.25rem }
.zoom > :global(div) { position: static }

@container (width < 29rem) {
  .label { position: absolute; width: 1px; height: 1px; overflow: hidden; clip-path: inset(50%) }
}
