header { display: flex; flex-wrap: wrap; align-items: center; gap: 0.5rem 1.25rem; }
h1 { margin: 0 auto 0 0; font-size: 1.9rem; letter-spacing: -0.01em; }
h1 em { color: var(--primary-text); }

.date { display: grid; grid-template-columns: 1fr auto; gap: 0.2rem; width: 10rem; font-variant-numeric: tabular-nums; }
.date progress { grid-column: span 2; width: 100%; height: 4px; }
.weather { display: flex; align-items: center; gap: 0.45rem; min-width: 13.5rem; margin: 0; }
.play { min-width: 6.6rem; }
.tools { display: flex; }

/* The notebook has its own button, which is only out of reach on a narrow screen. */
@media (min-width: 68rem) {
  .rope { display: none; }
}

@media (max-width: 67.99rem) {
  header { justify-content: space-between; column-gap: 0.5rem; }
  h1 { width: calc(100% - 9rem); font-size: 1.6rem; }
  .date, .weather, .controls { order: 1; }
  .date { width: 8.6rem; }
  .weather { min-width: 12.6rem; gap: 0.3rem; font-size: 0.85rem; }
}

@media (max-width: 46rem) {
  .controls { flex-wrap: nowrap; width: 100%; }
  .segmented button { padding-inline: 0.55rem; }
  .play { flex: 1; }
  .weather { min-width: 0; font-size: 0.78rem; }
}
