svg { display: block; width: 100% }
.enamel { fill: #110d17; stroke: #00000090; stroke-width: 2 }
.engraving { fill: none; stroke: #9aa6ff; stroke-opacity: 0.05 }
.minutes { stroke: var(--brass) }
.hours { stroke: var(--gold); stroke-width: 2 }

text {
  fill: var(--gold);
  font-size: 23px;
  letter-spacing: 1px;
  text-anchor: middle;
  dominant-baseline: central;
}

.outlined text { stroke: #110d17; stroke-width: 10; stroke-linejoin: round; paint-order: stroke }
