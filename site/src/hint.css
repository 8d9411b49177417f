.window { fill: none; stroke: #ffc233; stroke-opacity: 0.68; stroke-width: 56 }
.forecast { fill: none; stroke: #a9b6e0; stroke-opacity: 0.75; stroke-linecap: round }
.good { stroke: var(--bright-gold); stroke-opacity: 1 }
.course { stroke-width: 2.5; stroke-dasharray: 0.1 9 }
.phantom { stroke-dasharray: 4 4 }
