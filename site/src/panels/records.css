.records { max-height: 28rem; grid-column: 1 / -1; font-size: 0.8rem; }
.records :global(:is(td, th)) { padding-inline: 0.4rem; background: var(--paper); }
