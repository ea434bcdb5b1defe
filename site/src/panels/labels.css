.ringed { display: inline-flex; align-items: center; gap: 0.35em; font: 700 1.1rem/1.2 var(--font-heading); }
.ring { width: 14px; height: 14px; border: 4px solid; border-radius: 50%; }

.verdict {
  width: fit-content;
  padding: 0.1em 0.6em;
  border-radius: 1em;
  background: color-mix(in srgb, currentColor 13%, transparent);
  font-size: 0.78rem;
  font-weight: 600;
  white-space: nowrap;
}

.is-thriving { color: light-dark(#2c6a22, #9bd48a); }
.is-hungry { color: light-dark(#855700, #f0c060); }
.is-bluffing { color: var(--bluffing); }
.is-spent { color: var(--spent); }
