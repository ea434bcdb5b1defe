figure { margin: 0; }
figcaption { display: flex; align-items: baseline; justify-content: space-between; margin: 0; font-size: 0.75rem; }
h3 { margin: 0; color: var(--foreground); font-size: 1.05rem; }
svg { display: block; width: 100%; overflow: visible; }

.key::before { content: ""; display: inline-block; width: 1.4em; height: 0.7em; margin-right: 0.4em; background: #a8997f55; }
.healthy { fill: #a8997f44; }
.note { fill: var(--muted-foreground); font: italic 13px var(--font-heading); }
.bluffing { fill: var(--bluffing); }
.spent { fill: var(--spent); }
.honesty polygon { opacity: 0.11; }

polyline { fill: none; stroke: currentColor; stroke-linejoin: round; pointer-events: none; }
.divide { stroke: #8887; stroke-width: 1; stroke-dasharray: 3 3; }
.crossing { color: var(--foreground); }
polyline.crossing { stroke-width: 0.8; opacity: 0.75; }
text.crossing { fill: currentColor; font-size: 11px; }
