.cards { display: grid; grid-template-columns: repeat(4, minmax(0, 1fr)); gap: 0.5rem; margin: 0; padding: 0; }

li {
  display: grid;
  align-content: start;
  gap: 0.35rem;
  container-type: inline-size;
  margin: 0;
  padding: 0.6rem;
  border-radius: 12px;
  background: var(--paper);
  font-size: 0.78rem;
  font-variant-numeric: tabular-nums;
}

div { display: flex; flex-wrap: wrap; align-items: center; justify-content: space-between; gap: 0.2rem; }
.flight { min-height: 5.4rem; }
.weighed { min-height: 1.4rem; }
.meter { flex: 1; height: 6px; margin: 0 0.2rem; border-radius: 3px; background: #8883; }
.meter span { display: block; height: 100%; border-radius: 3px; transition: width 0.4s; }

/* In a narrow card the verdict always takes its own line, so that the cards don't jump. */
@container (max-width: 11.6rem) {
  .weighed { flex-direction: column; align-items: start; min-height: 2.7rem; }
}

@media (max-width: 46rem) {
  .cards { grid-template-columns: 1fr 1fr; }
}
