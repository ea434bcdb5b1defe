.narrator {
  display: flex;
  flex-wrap: wrap;
  align-items: center;
  gap: 0.5rem;
  min-height: 3.6rem;
  padding: 0.4rem 0.9rem;
  border-radius: 12px;
  background: var(--paper);
}

p { flex: 1 1 18rem; margin: 0; font: 1.05rem/1.25 var(--font-heading); }
.row:empty { display: none; }

/* There's room for the longest advice, so that the buttons below don't move as it changes. */
@media (max-width: 46rem) {
  .narrator { min-height: 5.7rem; }
  p { font-size: 0.95rem; }
}
