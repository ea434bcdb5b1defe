div { display: contents; }
.raised :global(dialog) { max-height: var(--room); margin-block: 0 auto; }
