main { display: grid; gap: 0.75rem; max-width: 96rem; margin: 0 auto; padding: 0.75rem 1.25rem 1.25rem; }
