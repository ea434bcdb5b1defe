.game { display: grid; gap: 0.75rem; margin: 0 auto; padding: 0.75rem min(1.25rem, 3vw) 1.25rem; }

.stage { position: relative; display: grid; gap: 0.5rem; container-type: inline-size; }

/* With room to spare, the telescope's view and the patches' buttons lie over the cliff face. */
@media (min-width: 46.01rem) {
  .telescope { position: absolute; right: 1.5%; bottom: 2.4%; width: 69.5%; }
  .patches { position: absolute; top: 30.6%; right: 1.4%; width: 78.8%; }
}

.desk, .outdoors { display: grid; gap: 0.75rem; }
.outdoors { align-content: start; gap: 0.5rem; }

/* The picture is kept narrow enough for the whole game to fit the window's height. */
@media (min-width: 68rem) {
  .game { max-width: max(68rem, (100dvh - 14.5rem) * 1.61 + 27rem); }
  .desk { grid-template-columns: minmax(0, 1fr) max(23.5rem, 28%); }
}

/* A dot's tip lies over its neighbors, and mustn't keep the pointer from them. */
.game:has(:global(figure:hover)) :global(.tip) { pointer-events: none; }
