.tools { position: absolute; top: 0.5rem; left: 0.5rem; display: flex; gap: 0.25rem }
.zoom { position: absolute; top: 0.5rem; right: 0.5rem }
.zoom > :global(div) { position: static }

@media (width < 30rem) {
  .label { position: absolute; width: 1px; height: 1px; overflow: hidden; clip-path: inset(50%) }
}
