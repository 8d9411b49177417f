.wasted { opacity: 0.4 }
.successful { --light: #ffc247 }
.threads { fill: none; stroke: var(--bright-gold); stroke-opacity: 0.6; stroke-width: 0.9; animation: appear 0.8s }

@keyframes appear {
  from { opacity: 0 }
}

.scrubber, label { display: flex; flex: 1; align-items: center; gap: 0.7rem; color: var(--faded); font-weight: 400 }
input { flex: 1; min-width: 0; accent-color: var(--gold) }
