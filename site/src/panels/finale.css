.bay { position: relative; display: grid; gap: 0.5rem; }
.outcome { padding: 0.9rem 1.1rem; border-radius: 12px; background: var(--paper); }
h2 { margin: 0; font-size: 1.5rem; line-height: 1.1; }
p { margin: 0.35rem 0 0; }

@media (min-width: 46.01rem) {
  .outcome { position: absolute; bottom: 3%; left: 2%; width: 35%; box-shadow: 0 6px 22px #0005; }
}
