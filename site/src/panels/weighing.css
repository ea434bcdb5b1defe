.weighing { width: min(50rem, 94vw); max-width: none; background: var(--paper); text-align: center; }
h2 { margin: 0; font-size: 1.6rem; outline: none; }
p { max-width: 44rem; margin: 0.4rem auto 0; color: var(--muted-foreground); }

ul { display: grid; grid-template-columns: repeat(4, minmax(0, 1fr)); gap: 1rem 0.5rem; margin: 1.2rem 0 0.8rem; padding: 0; }
li { display: grid; align-content: start; justify-items: center; gap: 0.25rem; margin: 0; }
li button { width: 100%; height: auto; min-height: 2rem; margin-top: 0.25rem; padding: 0.3rem; line-height: 1.15; white-space: normal; }
.front[aria-pressed="true"] { background: #ffd75e; color: #26211f; }
.stone[aria-pressed="true"] { background: var(--foreground); color: var(--paper); }
.grams { font: 700 1.6rem/1 var(--font-heading); }

/* The way out stays in view when the dialog has to scroll. */
.weighing { padding-bottom: 0; scroll-padding-bottom: 4.5rem; }
.leave { position: sticky; bottom: 0; padding: 0.6rem 0 1rem; background: var(--paper); }

svg { width: 7rem; }
.wire { fill: none; stroke: #857c74; stroke-width: 1.6; }
.barrel { fill: #ddd6c8; stroke: #857c74; }
.load { animation: settle 0.9s cubic-bezier(0.3, 1.9, 0.5, 0.8); }

@keyframes settle {
  from { transform: translateY(-8px); }
}

/* On a phone each balance hangs beside its figures, so that all four chicks fit the screen. */
@media (max-width: 38rem) {
  .weighing { padding: 1rem 0.75rem 0; }
  ul { grid-template-columns: 1fr 1fr; margin-block: 0.75rem 0.5rem; }
  li { grid-template-columns: minmax(0, 3.2rem) 1fr; justify-items: start; }
  svg { grid-area: 1 / 1 / span 4; align-self: center; width: 100%; }
  p, .condition { font-size: 0.8rem; }
  li button { grid-column: span 2; min-height: 2.75rem; }
}
