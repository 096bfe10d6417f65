.chart { width: 100%; background: #05070e; outline: 1px solid var(--hairline); border-radius: 6px; cursor: pointer }
.graticule { stroke: #161c2c; stroke-width: 3 }
.view { fill: rgb(255 255 255 / 0.07); stroke: #c9d3ea; stroke-width: 4 }
.found, .solved { fill: none; stroke: var(--gold); stroke-width: 5 }
.solved { fill: var(--gold) }
