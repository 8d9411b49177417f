.mark { fill: none }
.mark-lost { stroke: #59607a; stroke-width: 7 }
.mark-traveling { stroke: var(--light); stroke-width: 9 }
.mark-collected { stroke: var(--bright-gold); stroke-width: 19 }

.shaft { fill: #ffffff48; stroke: #ffffff70; stroke-linejoin: round }
.arbor { fill: #6c6b85; stroke: #ffffffa0; stroke-width: 2 }
.spade { fill: white; stroke: var(--night); stroke-width: 3; stroke-linejoin: round; paint-order: stroke }
