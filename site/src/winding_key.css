.key { display: grid; grid-template-columns: 2.75rem minmax(0, 1fr) 2.75rem; align-items: center; gap: 0.15rem 0.3rem }

.turn {
  flex-direction: column;
  gap: 0;
  height: 2.75rem;
  padding: 0;
  border-color: var(--polished-brass);
  color: #ffd9a0;
  background: #f0a43724;
  font-size: 0.75rem;
  line-height: 1;
  touch-action: manipulation;
}

.turn[aria-disabled="true"] { border-color: var(--rule); color: var(--faded); background: none; opacity: 0.5 }

ol { display: flex; gap: 2px; margin: 0; padding: 0; list-style: none }

li {
  flex: 1;
  min-width: 0;
  margin: 0;
  border-radius: 0.3rem;
  color: var(--faded);
  box-shadow: inset 0 0 0 1px var(--rule);
  font-size: 0.8rem;
  line-height: 1.8rem;
  text-align: center;
}

.notch-tried { color: white; background: #59607a }
.notch-gold { color: var(--night); background: var(--bright-gold) }
li[aria-current="true"] { outline: 2px solid var(--ivory); outline-offset: 1px; font-weight: 700; z-index: 1 }

/* The longest reason for a lock takes two lines, and mustn't move the buttons below it. */
p { grid-column: 1 / -1; min-height: 2.4em; margin: 0; color: var(--faded); font-size: 0.85rem; line-height: 1.2; text-align: center }

/* With no colors of its own, a notch is empty, filled at its ends once tried, or full once gold. */
@media (forced-colors: active) {
  li { forced-color-adjust: none; color: CanvasText; background: Canvas; box-shadow: inset 0 0 0 1px CanvasText }
  .notch-tried { color: CanvasText; background: linear-gradient(CanvasText 22%, Canvas 0 78%, CanvasText 0) }
  .notch-gold { color: Canvas; background: CanvasText }
  li[aria-current="true"] { outline: 3px solid Highlight; box-shadow: inset 0 0 0 1px CanvasText, 0 0 0 5px Canvas }
}
