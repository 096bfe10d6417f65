@import "stet/look";

@palette { color: #f2b84b; gray: cool }

/* Gold is for the stargazer's own marks, and violet is for the mass that they uncover. */
:root {
  --font-heading: "Iowan Old Style", "Palatino Linotype", Palatino, Georgia, serif;
  --gold: #ffd27a;
  --mass: #b79cff;
  --panel: #0b0e18;
  --hairline: #232a3d;
  --logbook-width: 20rem;
}

html, body { height: 100%; margin: 0; overflow: hidden; background: #020308 }

.observatory { display: grid; grid-template-columns: 1fr var(--logbook-width); height: 100dvh; color: var(--foreground) }
.observatory > main { position: relative; min-width: 0; min-height: 0 }

.observatory > aside {
  display: flex;
  flex-direction: column;
  gap: 1rem;
  padding: 1.1rem 1.25rem;
  overflow-y: auto;
  background: var(--panel);
  border-left: 1px solid var(--hairline);
}

.observatory > aside > * { flex: none }

h1 { margin: 0; font-size: 1.35rem; font-weight: 400; letter-spacing: 0 }

#sky { position: absolute; inset: 0; width: 100%; height: 100%; touch-action: none; cursor: crosshair }
#sky.weighing { cursor: grab }
#sky:focus-visible { outline-offset: -2px }

/* This shows where Enter will mark, to someone who's steering by the keys. It's the four corners of
   a square, so that it isn't taken for a hint's circle. */
#sky:focus-visible:not(.weighing) + .crosshair {
  position: absolute;
  inset: 0;
  width: 48px;
  height: 48px;
  margin: auto;
  border: 1px solid white;
  mask: linear-gradient(black 25%, transparent 0 75%, black 0),
    linear-gradient(to right, black 25%, transparent 0 75%, black 0);
  mask-composite: intersect;
  pointer-events: none;
}

/* On a phone the logbook goes under the sky, with its chart beside the title. */
@media (width < 44rem) and (orientation: portrait) {
  .observatory { grid-template: 1fr 10.5rem / 1fr }

  .observatory > aside {
    display: grid;
    grid-template-columns: 1fr 6rem;
    grid-auto-rows: max-content;
    gap: 0.25rem 0.9rem;
    padding: 0.75rem;
    border-left: 0;
    border-top: 1px solid var(--hairline);
  }

  .observatory > aside > .chart { grid-area: 1 / 2 / 3 }
  .observatory > aside > :is(.findings, button) { grid-column: 1 / -1; margin-top: 0.5rem }
  h1 { font-size: 1.15rem }
}

@media (height < 30rem) and (orientation: landscape) {
  :root { --logbook-width: 18.5rem }
  .observatory > aside { gap: 0.5rem; padding: 0.75rem }
  h1 { font-size: 1.1rem }
}
