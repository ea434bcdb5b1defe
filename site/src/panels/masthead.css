header { display: flex; flex-wrap: wrap; align-items: center; gap: 0.5rem 0.75rem; }
h1 { margin: 0 auto 0 0; font-size: 1.75rem; letter-spacing: -0.01em; }
h1 em { color: var(--primary-text); }

.date { display: grid; grid-template-columns: 1fr auto; gap: 0.2rem; width: 9rem; font-variant-numeric: tabular-nums; }
.date progress { grid-column: span 2; width: 100%; height: 4px; }
.weather { display: flex; align-items: center; gap: 0.45rem; min-width: 13.5rem; margin: 0; }
.play { min-width: 6.6rem; }
.segmented button { padding-inline: 0.55rem; }
.tools { display: flex; }

/* The notebook has its own button, which is only out of reach on a narrow screen. */
@media (min-width: 68rem) {
  .rope { display: none; }
}

@media (max-width: 67.99rem) {
  header { justify-content: space-between; column-gap: 0.5rem; }
  h1 { width: calc(100% - 9rem); font-size: 1.6rem; }
  .date, .weather, .controls { order: 1; }
  .date { width: 8.6rem; }
  .weather { min-width: 12.6rem; gap: 0.3rem; font-size: 0.85rem; }
}

@media (max-width: 55rem) {
  .controls { width: 100%; }
  .play { flex: 1; }
  .weather { min-width: 0; font-size: 0.78rem; }
}

/* The controls close up, to stay on one line of a phone. */
@media (max-width: 32rem) {
  .controls { gap: 0.25rem; }
  .controls button { gap: 0.2rem; padding-inline: 0.35rem; font-size: 0.8rem; }
  .play { min-width: 5rem; }
}
