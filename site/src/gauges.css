.gauges { display: grid; gap: 0.5rem }
.goal { display: flex; justify-content: space-between; margin: 0; color: var(--faded) }
.goal b { color: var(--ivory) }

.bar { display: flex; height: 0.5rem; border-radius: 1rem; overflow: hidden }
.bar span { background: currentColor }
.bar .unfired { opacity: 0.16 }

dl { display: grid; grid-template-columns: repeat(4, 1fr); gap: 0; margin: 0; text-align: center }
dl div { display: flex; flex-direction: column-reverse }
dt { color: var(--faded); font-size: 0.85rem; font-weight: 400 }
dd { margin: 0; color: inherit; font-size: 1.5rem; line-height: 1.15 }

.collected { color: var(--bright-gold) }
.lost { color: #98a2c0 }
.traveling { color: #ff5570 }
.unfired { color: var(--ivory) }
