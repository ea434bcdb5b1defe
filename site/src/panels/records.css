.records { max-height: 28rem; grid-column: 1 / -1; font-size: 0.8rem; }
.records :global(:is(td, th)) { padding-inline: 0.4rem; background: var(--paper); }
small { display: block; font-size: 0.7rem; line-height: 1.2; white-space: nowrap; }
p { grid-column: 1 / -1; margin: 0; font-size: 0.75rem; }
