main { display: grid; gap: 0.75rem; max-width: 96rem; margin: 0 auto; padding: 0.75rem 1.25rem 1.25rem; }

.stage { position: relative; display: grid; gap: 0.5rem; container-type: inline-size; }

/* With room to spare, the telescope's view and the patches' buttons lie over the cliff face. */
@media (min-width: 46.01rem) {
  .telescope { position: absolute; right: 1.5%; bottom: 2.4%; width: 69.5%; }
  .patches { position: absolute; top: 31%; right: 1.4%; width: 78.8%; }
}
