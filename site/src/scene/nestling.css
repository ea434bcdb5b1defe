.nestling { fill: currentColor; --noise: 0; --open: 0; }
.begging { --open: calc(0.45 + 0.7 * var(--noise)); }

/* The delay only applies to going quiet, and keeps a gape open until the grub has reached it. */
.head, .neck, .wing, .gape, .eye, .bill, .cry {
  transition: transform 0.2s ease-out, opacity 0.2s;
  transition-delay: max(0s, (0.3 - var(--noise)) * 0.7s);
}

.head { transform: translateY(calc(-72px - 66px * var(--noise))) rotate(calc(-14deg * var(--noise))); }
.neck { transform: scaleY(calc(0.9 + 0.8 * var(--noise))); }
.wing { transform-origin: -28px -44px; transform: rotate(calc(60deg * var(--noise))) scale(calc(0.6 + 0.45 * var(--maturity))); }
.slumped .head { transform: translate(8px, -50px) rotate(20deg); }
.slumped .neck { transform: scaleY(0.6); }
.slumped .eye, .spent .eye { transform: scaleY(0.2); }
.begging .eye { transform: translateY(-5px) scale(0.8); }
.begging .bill { opacity: 0; }

.down, .breast, .seam, .cry { fill: none; stroke-linecap: round; }
.down { stroke: #e9e1d8; stroke-width: 2.5; opacity: calc(1 - var(--maturity)); }
.breast { stroke: #b9c4ee; stroke-width: 2; opacity: 0.28; }
.cry { stroke: #fff6df; stroke-width: 3.5; opacity: calc(2.5 * var(--noise) - 1); }
.iris { fill: #0d0c10; stroke: #cfc6c6; stroke-width: 1.3; }
.glint { fill: white; }

.bill { fill: hsl(calc(46 - 22 * var(--maturity)) 92% calc(72% - 14% * var(--maturity))); }
.seam { stroke: #b3401e; stroke-width: 1.6; }
.gape { transform: scale(var(--open)); fill: #e62e22; stroke: #fbe9b4; stroke-width: 4; stroke-linejoin: round; }
.throat { fill: #7c0f16; stroke: none; }
.tongue { fill: #ff8070; stroke: none; }
