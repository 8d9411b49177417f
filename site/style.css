@import "stet/look";

@palette { color: #d9b36c }

:root {
  --night: #0b0912;
  --ivory: #f3e9d6;
  --faded: #b0a5b4;
  --gold: #e2bd74;
  --bright-gold: #ffe08a;
  --brass: #8f7040;
  --polished-brass: #f0a437;
  --light: #ff3554;
  --ash: #77809c;
  --rule: #e2bd7430;
  --font-sans: "Iowan Old Style", "Palatino Linotype", Palatino, Georgia, "Liberation Serif", serif;
  --font-heading: var(--font-sans);
  --font-size: 1.0625rem;
}

body {
  color: var(--ivory);
  background: radial-gradient(ellipse at 38% 45%, #2a1226, #140d1d 50%, var(--night) 85%) fixed var(--night);
  font-variant-numeric: lining-nums tabular-nums;
}

button {
  min-height: 2.6rem;
  padding-inline: 0.7rem;
  border: 1px solid var(--rule);
  border-radius: 3rem;
  color: var(--ivory);
  background: #ffffff08;
  font-size: 0.95rem;
  font-weight: 400;
  user-select: none;
  -webkit-user-select: none;
}

button:where(:hover) { border-color: var(--brass) }
button:where([aria-pressed="true"]) { border-color: var(--gold); color: var(--bright-gold); background: #e2bd7422 }

/* Stet draws a panic's notice by itself, in colors of its own. */
#notices button { border-color: currentColor; color: inherit }

.tools { display: flex; flex-wrap: wrap; gap: 0.4rem }
.tools button { flex: auto; touch-action: none }
.chief { border-color: var(--gold); color: #21140a; background: linear-gradient(#f3d799, #c99e50); font-weight: 600 }

dialog { width: 40rem; max-width: calc(100vw - 1.5rem); border: 1px solid var(--brass); color: var(--ivory); background: #161020 }
dialog::backdrop { background: #05040bb0 }
dialog header { display: flex; justify-content: space-between; align-items: center }
dialog h2 { margin: 0; color: var(--gold); font-size: 1.5rem; font-weight: 400 }

/* A contrast theme's own colors say which buttons are on or locked, whatever their usual look. */
@media (forced-colors: active) {
  button:is([aria-pressed="true"], [aria-current="true"]) {
    forced-color-adjust: none;
    border-color: ButtonText !important;
    outline-color: CanvasText;
    color: HighlightText !important;
    background: Highlight !important;
    box-shadow: none !important;
  }

  button[aria-disabled="true"] { border-color: GrayText !important; color: GrayText !important; opacity: 1 !important }
}
