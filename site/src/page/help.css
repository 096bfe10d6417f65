.help { background: var(--panel); color: var(--foreground) }
h2 { font: 1.35rem var(--font-heading); outline: none }
ol { display: grid; gap: 0.4rem; padding-left: 1.25rem }
b { color: var(--gold); font-weight: 500 }
p { font-size: 0.85rem; color: var(--muted-foreground) }
.glare { font-size: inherit; color: inherit }

svg { width: 100%; height: auto; fill: none }
text { font-size: 10px; fill: var(--muted-foreground) }
.ray { stroke: var(--gold) }
.sight { stroke: #5a6480; stroke-dasharray: 3 4 }
.mass { stroke: var(--mass) }
.galaxy { fill: #74a8ff }
.seen { opacity: 0.6 }
