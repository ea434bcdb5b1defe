.landscape { display: block; width: 100%; border-radius: 14px; }

.strata, .surf, .lens { fill: none; stroke-linecap: round; }
.strata { stroke: #0002; stroke-width: 2.5; }
.surf { stroke: #fffc; stroke-width: 5; }
.lens { stroke: #fbf5e6; stroke-width: 2.5; }
.sightline { fill: #fbf5e638; }

.digging { animation: probe 0.18s ease-in infinite alternate; animation-play-state: var(--motion, running); }

@keyframes probe {
  from { transform: rotate(14deg); }
  to { transform: rotate(40deg); }
}

/* On a phone the nest and the patches go below the picture, so the foot of the cliff is cut off. */
@media (max-width: 46rem) {
  .landscape { aspect-ratio: 1000 / 385; }
  .sightline { display: none; }
}
