circle { fill: currentColor; }
.faint { opacity: 0.55; }
.big { stroke: var(--paper); }

ellipse { fill: transparent; stroke: transparent; }

/* A line can cross another chick's dot, and mustn't keep the pointer from it. */
polyline { fill: none; stroke: currentColor; stroke-width: 1.6; stroke-linejoin: round; pointer-events: none; }
