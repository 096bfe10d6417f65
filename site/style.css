@import "stet/look";

@palette { color: #f2b84b; gray: cool }

html, body { height: 100%; margin: 0; overflow: hidden; background: #020308 }

.observatory { display: grid; height: 100dvh }
.observatory > main { position: relative; min-width: 0; min-height: 0 }

#sky { position: absolute; inset: 0; width: 100%; height: 100%; touch-action: none; cursor: crosshair }
