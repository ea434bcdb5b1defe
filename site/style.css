@import "stet/look";

/* The red of a chough's bill. Each view's own styles are beside it, in src/. */
@palette { color: #cf2f1d; gray: warm }

:root {
  --font-heading: "Iowan Old Style", "Palatino Linotype", Palatino, Georgia, "Liberation Serif", serif;
  --paper: light-dark(#fffcf4, #262220);
}

html, body { background: light-dark(#f3ecdc, #181514); }

.paused { --motion: paused; }

@media (prefers-reduced-motion: reduce) {
  svg * { animation: none !important; transition: none !important; }
}
