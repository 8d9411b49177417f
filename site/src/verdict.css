.verdict { display: grid; gap: 0.5rem; padding: 0.8rem 1rem 1rem; border: 1px solid var(--rule); border-radius: 1rem; background: #ffffff08 }
h3 { display: flex; justify-content: space-between; align-items: center; margin: 0; color: var(--bright-gold); font-size: 1.5rem; font-weight: 400 }
p { margin: 0 0 0.3rem; color: var(--faded); font-size: 0.95rem; line-height: 1.35 }

.gems { display: inline-flex; gap: 0.2em }
.gems svg { width: 1em; fill: none; stroke: #ffffff40; stroke-linejoin: round }
.gems .earned { fill: #ee2449; stroke: #ffb3c0 }
