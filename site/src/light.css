.ribbon { color: var(--light); fill: none; stroke-linecap: round; stroke-linejoin: round }
.wake { stroke: currentColor; stroke-opacity: 0.3; stroke-width: 1.1 }
.haze { stroke: currentColor; stroke-opacity: 0.08; stroke-width: 30 }
.glow { stroke: currentColor; stroke-opacity: 0.18; stroke-width: 16 }
.silk { fill: currentColor; stroke: currentColor; stroke-width: 2.5 }
.core { stroke: #ffe3e3; stroke-opacity: 0.9; stroke-width: 1.6 }
.spark { fill: var(--bright-gold) }
.ash { fill: var(--ash) }
