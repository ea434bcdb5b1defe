.chough { fill: #15161e; }
.wing { fill: #232739; }
.bill { fill: var(--bill, #e5301f); }
.eye { fill: #000; stroke: #5d6278; }
.glint { fill: white; }

.legs, .sheen, .grub, .segments { fill: none; stroke-linecap: round; stroke-linejoin: round; }
.legs { stroke: #e5301f; stroke-width: 5; }
.sheen { stroke: #4b5788; stroke-width: 2; }
.grub { stroke: #fdf0cf; stroke-width: 6; }
.segments { stroke: #d9b97c; stroke-width: 6; stroke-dasharray: 0.8 2.8; stroke-linecap: butt; }
.grub-head { fill: #b5642a; }

.flap { animation: flap 0.24s ease-in-out infinite alternate; animation-play-state: var(--motion, running); }

@keyframes flap {
  to { transform: scaleY(-0.6); }
}
