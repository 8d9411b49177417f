.well { fill: #05040b70; stroke: #b9c8ff38; stroke-dasharray: 1 6; stroke-linecap: round; stroke-width: 1.5 }
.works { fill: #54412a; stroke: #98783f; stroke-linejoin: round }
.hollow { fill: #0d0b17 }
.spokes { stroke: #54412a; stroke-width: 6 }
.spring { fill: none; stroke: #5569a8; stroke-width: 1.4 }
.gleam { stroke: #b4d6ff2a; stroke-width: 12; stroke-linecap: round }
.jewel { fill: #27408f }

.brass .gleam { stroke: #ffa53040; stroke-width: 18 }
.collar { fill: #f0a03014; stroke: #b9792a; stroke-width: 3 }
.stem { stroke: #b9792a; stroke-width: 9 }
.bow { fill: #1d1208; stroke: var(--polished-brass); stroke-width: 4 }
.winder text { fill: #ffd9a0; font-size: 30px; font-weight: 700; text-anchor: middle; dominant-baseline: central }

.onyx { stroke: var(--brass); stroke-width: 2 }
.claws { stroke: var(--gold); stroke-width: 5; stroke-linecap: round }
.facet { stroke: #ff9db040; stroke-width: 0.7; stroke-linejoin: round }
.ripple { fill: none; stroke: #ffb3c0; opacity: 0 }
.sparkle { fill: white; opacity: 0.9; transform: translate(-12px, -14px) scale(0.4) }

.aim { stroke: #ff355490; stroke-width: 2; stroke-dasharray: 0.1 9; stroke-linecap: round }
.ember { fill: #8f0f2b; stroke: #38240f; stroke-width: 2; transition: fill 0.15s }
.glint { fill: #ffffff90 }
.flare { opacity: 0.2; transition: opacity 0.15s }
.lit .ember { fill: #ff6a80 }
.lit .flare { opacity: 1 }

@media (prefers-reduced-motion: no-preference) {
  .ripple { animation: ripple 1.4s ease-out }
  .sparkle { animation: sparkle 1.4s ease-out }
}

@keyframes ripple {
  from { opacity: 1 }
  to { transform: scale(4) }
}

@keyframes sparkle {
  from { transform: translate(-12px, -14px) scale(0) rotate(-90deg) }
  40% { transform: translate(-12px, -14px) scale(1.4) rotate(-20deg) }
}
