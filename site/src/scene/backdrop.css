.sky, .cloud, .sun { transition: fill 1.5s, opacity 1.5s, scale 1.5s, stroke-width 1.5s; }
.sky { fill: #8fc8e8; }
.sun { fill: #fff3c4; stroke: #fff3c466; stroke-width: 14; }
.cloud { fill: #fff; opacity: 0.85; animation: drift 30s ease-in-out infinite alternate; }

.weather-hot .sky { fill: #56b1ec; }
.weather-hot .sun { fill: #ffe070; stroke-width: 36; }
.weather-hot .cloud { opacity: 0; }
.weather-wet .sky { fill: #76889a; }
.weather-wet .sun { opacity: 0; }
.weather-wet .cloud { fill: #66727f; scale: 2 1.5; }

.waves { fill: none; stroke: #fff6; stroke-width: 2; stroke-linecap: round; animation: drift 9s ease-in-out infinite alternate; }
.rain { animation: fall 0.5s linear infinite; }
.cloud, .waves, .rain { animation-play-state: var(--motion, running); }

@keyframes drift {
  to { transform: translateX(36px); }
}

@keyframes fall {
  to { transform: translate(17px, 80px); }
}
