.window { fill: none; stroke: #ffcb52; stroke-opacity: 0.42; stroke-width: 56 }
.forecast { fill: none; stroke: #a9b6e0; stroke-opacity: 0.6; stroke-linecap: round }
.good { stroke: var(--bright-gold); stroke-opacity: 1 }
.course { stroke-width: 2.5; stroke-dasharray: 0.1 9 }
.phantom { stroke-dasharray: 4 4 }
