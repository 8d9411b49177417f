@import "stet/look";

@palette { color: #d9b36c }

:root {
  --night: #0b0912;
  --ivory: #f3e9d6;
  --faded: #b0a5b4;
  --gold: #e2bd74;
  --bright-gold: #ffe08a;
  --brass: #8f7040;
  --light: #ff3554;
  --ash: #77809c;
  --rule: #e2bd7430;
  --font-sans: "Iowan Old Style", "Palatino Linotype", Palatino, Georgia, "Liberation Serif", serif;
  --font-heading: var(--font-sans);
  --font-size: 1.0625rem;
}

body {
  color: var(--ivory);
  background: radial-gradient(ellipse at 38% 45%, #2a1226, #140d1d 50%, var(--night) 85%) fixed var(--night);
  font-variant-numeric: lining-nums tabular-nums;
}
