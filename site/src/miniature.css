.miniature { position: relative; width: 100%; height: 100% }
.layout { display: block; width: 100%; height: 100% }
.case { fill: #26254f; stroke: var(--brass); stroke-width: 14 }
.ring { fill: none; stroke: #9db8e040; stroke-width: 5 }
.glass { stroke: #e4eeff; stroke-width: 18; stroke-linecap: round }
.keyed .ring { fill: #f0a43724; stroke: #b9792a; stroke-width: 8 }
.keyed .glass { stroke: var(--polished-brass); stroke-width: 26 }
.solution { fill: none; stroke: var(--bright-gold); stroke-opacity: 0.7; stroke-width: 5 }
.black-stone { fill: #020204; stroke: #8f93a8; stroke-width: 7 }
.stone { fill: var(--light) }
.lamp { fill: var(--gold) }
.beam { stroke: var(--light); stroke-width: 14; stroke-linecap: round }

.key-badge {
  position: absolute;
  top: -0.3rem;
  right: -0.8rem;
  display: grid;
  place-items: center;
  width: 1.6rem;
  height: 1.6rem;
  border-radius: 50%;
  color: var(--night);
  background: var(--polished-brass);
}
