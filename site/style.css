@import "stet/look";

/* The red of a chough's bill. Each view's own styles are beside it, in src/. */
@palette { color: #cf2f1d; gray: warm }

:root {
  --font-heading: "Iowan Old Style", "Palatino Linotype", Palatino, Georgia, "Liberation Serif", serif;
  --paper: light-dark(#fffcf4, #262220);
  --bluffing: light-dark(#b82615, #ff9484);
  --spent: light-dark(#3a52a3, #a3b6ff);
}

html, body { background: light-dark(#f3ecdc, #181514); }

h2, h3 { font-family: var(--font-heading); }

.paused { --motion: paused; }

@media (prefers-reduced-motion: reduce) {
  svg * { animation: none !important; transition: none !important; }
}
