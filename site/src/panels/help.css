.help { width: min(36rem, 94vw); max-width: none; background: var(--paper); }
h2 { margin: 0; font-size: 1.6rem; outline: none; }
h3 { margin: 0.9rem 0 0; font-size: 1.1rem; }
p { margin: 0.2rem 0 0; }
.keys { display: block; columns: 2; column-gap: 2.5rem; margin: 1rem 0 0; }
button { margin-top: 1rem; }
