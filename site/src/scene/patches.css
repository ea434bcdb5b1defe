.turf { fill: #5d9046; transition: fill 0.4s; }
.open .turf { fill: #b4d968; }

.gate, .posts, .stem, .shanks, .ants { fill: none; stroke-linecap: round; stroke-linejoin: round; }
.gate { stroke: #8a5f38; stroke-width: 2.5; transform-origin: -72px 0; transition: transform 0.4s; }
.open .gate { transform: skewY(40deg) scaleX(0.3); }
.posts { stroke: #5b4130; stroke-width: 4; }
.stem { stroke: #4f7f3d; stroke-width: 1.8; }
.shanks { stroke: #352e2c; stroke-width: 3; }
.ants { stroke: #352e2c; stroke-width: 2.4; stroke-dasharray: 1 5; }
.stone { fill: #b2aea6; stroke: #6d6963; }
.buried { opacity: 0.8; }
