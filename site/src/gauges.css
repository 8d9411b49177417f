.gauges { display: grid; gap: 0.5rem }
.goal { display: flex; justify-content: space-between; margin: 0; color: var(--faded) }
.goal b { color: var(--ivory) }

.bar { display: flex; height: 0.5rem; border-radius: 1rem; overflow: hidden }
.bar span { background: currentColor }
.bar .unfired { opacity: 0.16 }

dl { display: grid; grid-template-columns: repeat(4, 1fr); gap: 0; margin: 0; text-align: center }
dl div { display: flex; flex-direction: column-reverse }
dt { color: var(--faded); font-size: 0.85rem; font-weight: 400 }
dd { margin: 0; color: inherit; font-size: 1.5rem; line-height: 1.15 }

.collected { color: var(--bright-gold) }
.lost { color: #98a2c0 }
.traveling { color: #ff5570 }
.unfired { color: var(--ivory) }

/* With no colors of their own, the shares are told apart by their patterns. */
@media (forced-colors: active) {
  .bar { forced-color-adjust: none; height: 1rem; border: 1px solid CanvasText; border-radius: 0.2rem }
  .bar span { color: CanvasText }
  .bar .lost { background: repeating-linear-gradient(135deg, currentColor 0 2px, Canvas 0 5px) }
  .bar .traveling { background: linear-gradient(Canvas 32%, currentColor 0 68%, Canvas 0) }
  .bar .unfired { background: none }
}
