.nest {
  position: relative;
  margin: 0;
  overflow: hidden;
  border: 3px solid #fbf5e6;
  border-radius: 22px;
  box-shadow: 0 6px 22px #0005;
}

svg { display: block; width: 100%; }

figcaption {
  position: absolute;
  inset: 2.4% 0 auto;
  margin: 0;
  color: #fbf5e6;
  font: italic clamp(0.75rem, 1.2vw, 1rem) / 1.2 var(--font-heading);
  text-align: center;
}

.outside { fill: #cfe7f0; transition: fill 1.5s; }
.wet .outside { fill: #b4bec6; }
.front { fill: #e6dcc6; font: italic 18px var(--font-heading); text-anchor: end; }
.cracks { fill: none; stroke: #0002; stroke-width: 2; }
.wool { fill: #f1e9d6; }
.twig { fill: none; stroke: #77553a; stroke-width: 3.5; stroke-linecap: round; }
.pale { stroke: #a27e54; stroke-width: 2.5; }

.rock { fill: #c3c0b8; stroke: #6d6963; stroke-width: 2; stroke-linejoin: round; }
.facet { fill: #fff6; }
.stone-count { fill: #26211f; font-size: 16px; font-weight: 600; }
.figure { font-size: 25px; font-weight: 700; }

.place { transition: transform 0.4s ease-in-out; }
.tag rect { fill: #fbf5e6; }
.held rect { stroke: #ffd75e; stroke-width: 7; paint-order: stroke; }
.tag circle { fill: none; stroke-width: 4; }
.tag text { fill: #26211f; font-size: 16px; font-weight: 600; text-anchor: middle; }

.feeder { animation: land 0.2s ease-out; }
.morsel { opacity: 0; animation: cross 0.32s linear; }
.arc { animation: drop 0.32s cubic-bezier(0.3, -1.6, 0.8, 0.4); }

@keyframes land {
  from { opacity: 0; transform: translate(-70px, -40px); }
}

@keyframes cross {
  from { opacity: 1; transform: translateX(218px); }
  to { opacity: 1; transform: translateX(var(--x)); }
}

@keyframes drop {
  from { transform: translateY(130px); }
  to { transform: translateY(var(--y)); }
}
