.records { max-height: 28rem; grid-column: 1 / -1; font-size: 0.8rem; }
.records :global(:is(td, th)) { padding-inline: 0.4rem; background: var(--paper); }
.records :global(td) { vertical-align: baseline; }
small { display: block; font-size: 0.7rem; line-height: 1.2; white-space: nowrap; }
p { grid-column: 1 / -1; margin: 0; font-size: 0.75rem; }

mark { display: inline-block; width: 3.6rem; margin: 0.15rem -0.25rem 0; padding: 0.15em 0.3em; border-radius: 4px; font-size: 0.7rem; line-height: 1.1; text-align: center; white-space: normal; }
.front { background: #ffd75e; color: #26211f; }
.stone { background: var(--foreground); color: var(--paper); }
