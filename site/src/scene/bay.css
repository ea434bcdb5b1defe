svg { display: block; width: 100%; border-radius: 14px; --motion: running; }

/* A young chough's bill is orange until its first autumn. */
.youngster { --bill: #f58a2c; }

polyline, .surf { fill: none; stroke-linecap: round; }
polyline { stroke-width: 4; stroke-dasharray: 0.1 9; }
.surf { stroke: #fffc; stroke-width: 4; }
circle { fill: #fbf5e6; stroke-width: 4; }

text { text-anchor: middle; }
.initial { fill: #26211f; font-size: 12px; font-weight: 700; }
.place-name { fill: white; font: italic 20px var(--font-heading); }
