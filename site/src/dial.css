.mark { fill: none }
.mark-lost { stroke: #59607a; stroke-width: 7 }
.mark-traveling { stroke: var(--light); stroke-width: 9 }
.mark-collected { stroke: var(--bright-gold); stroke-width: 19 }

.hand circle { fill: #ffffff1c; stroke: var(--ivory); stroke-width: 3 }
.hand path { fill: white; stroke: var(--night); stroke-width: 2; paint-order: stroke }
