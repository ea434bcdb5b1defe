div { display: contents; }
.raised :global(dialog) { display: grid; margin-block: 0 auto; padding-block: 0.75rem 0; }
.raised :global(.confirm-buttons) { order: -1; margin-block: 0 0.75rem; }
