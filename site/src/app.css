main {
  display: grid;
  grid-template:
    "stage ." minmax(0, 1fr)
    "stage title" auto
    "stage panel" auto
    "stage ." minmax(0, 1fr)
    / minmax(0, calc(100svh - 2rem)) 22rem;
  justify-content: center;
  column-gap: clamp(1.5rem, 5vw, 5rem);
  min-height: 100svh;
  padding: 1rem 1.5rem;
  color: var(--ivory);
  background: none;
}

.stage { grid-area: stage; position: sticky; top: 1rem; display: grid; align-content: center; height: calc(100svh - 2rem) }

.panel { grid-area: panel; display: grid; align-content: start; gap: 1rem; min-height: 31rem; padding-top: 1rem }

.quiet { border-color: transparent; color: var(--faded); background: none; box-shadow: none }
.quiet:hover { color: var(--bright-gold) }

h1 { grid-area: title; margin: 0; font-size: 2.05rem; font-weight: 400; letter-spacing: 0 }
h1 em { color: #ff6079 }

/* All that depends on the size of the screen is below, including the rules for other files' views.
   A screen is small if it's upright, or no more than 620px high. The first block is for every small
   screen, and each of the others adds to it for one shape. Where two apply, the later one wins. */

/* Small: what the player needs next comes first in the panel, so that it's in sight of the watch. */
@media (orientation: portrait), (max-height: 620px) {
  .panel > :global(.verdict) { order: 1 }
  .panel > :global(.scrubber) { order: 2 }
  .panel > :global(hgroup) { order: 3 }
  .panel > :global(.fire) { order: 4; height: 3.6rem }
  .panel > :global(.key) { order: 5 }

  /* The gauges and the rest follow, as app.stet has them. */
  .panel > :global(*) { order: 6 }
}

/* Upright or narrow: the panel goes below the watch. */
@media (orientation: portrait), (max-width: 600px) {
  main {
    grid-template: "title" auto "stage" auto "panel" 1fr / minmax(0, max(22rem, 58svh));
    gap: 0.6rem;
    padding: 0.75rem;
  }

  .stage { position: static; justify-self: center; width: min(100%, 58svh); height: auto }
  .panel { gap: 0.6rem; min-height: 0; padding: 0 }
  .panel > :global(hgroup) { padding: 0; border: 0; text-align: center }
  .panel > :global(hgroup h2) { font-size: 1.25rem }
  h1 { font-size: 1.5rem; text-align: center }
}

/* On its side: the panel closes up. */
@media (orientation: landscape) and (max-height: 620px) {
  .panel { gap: 0.5rem; min-height: 0; padding-top: 0.3rem }
  h1 { font-size: 1.4rem }
}

/* Narrow: the watch shrinks, so its numerals grow. */
@media (max-width: 600px) {
  .stage :global(.numerals text) { font-size: 30px }
}
