@import "stet/look";

@palette { color: #f2b84b; gray: cool }

/* Gold is for the stargazer's own marks, and violet is for the mass that they uncover. */
:root {
  --font-heading: "Iowan Old Style", "Palatino Linotype", Palatino, Georgia, serif;
  --gold: #ffd27a;
  --mass: #b79cff;
  --panel: #0b0e18;
  --hairline: #232a3d;
}

html, body { height: 100%; margin: 0; overflow: hidden; background: #020308 }

.observatory { display: grid; grid-template-columns: 1fr 20rem; height: 100dvh; color: var(--foreground) }
.observatory > main { position: relative; min-width: 0; min-height: 0 }

.observatory > aside {
  display: flex;
  flex-direction: column;
  gap: 1rem;
  padding: 1.1rem 1.25rem;
  overflow-y: auto;
  background: var(--panel);
  border-left: 1px solid var(--hairline);
}

.observatory > aside > * { flex: none }

h1 { margin: 0; font-size: 1.35rem; font-weight: 400; letter-spacing: 0 }

#sky { position: absolute; inset: 0; width: 100%; height: 100%; touch-action: none; cursor: crosshair }
#sky:focus-visible { outline-offset: -2px }

/* This shows where Enter will mark, to someone who's steering by the keys. */
#sky:focus-visible + .crosshair {
  position: absolute;
  inset: 0;
  width: 48px;
  height: 48px;
  margin: auto;
  border: 1px dashed white;
  border-radius: 50%;
  pointer-events: none;
}
