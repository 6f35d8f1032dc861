/* A race has one of three layouts: for a large screen, or for a small one that's upright or on its
   side. The first comes first, and the other two override it. */
.race {
  /* The height that's left for the track, with a margin of 1rem above and below. */
  --room: calc(100dvh - var(--header) - 2rem);

  display: grid;
  grid-template-columns: minmax(20rem, var(--room)) 27rem;
  place-content: start center;
  align-items: start;
  gap: 1.25rem;
  width: 100%;
  max-width: none;
  margin-inline: auto;
  padding: 1rem;
}

/* The board fills the window's height, and stays put while the panels scroll. */
.track { position: sticky; top: calc(var(--header) + 1rem); scroll-margin-top: calc(var(--header) + 0.5rem) }
.race-board { min-height: 0; max-height: var(--room) }
.panels { display: flex; flex-direction: column; gap: 0.75rem }
h1 { overflow-wrap: anywhere }

.race-number { position: absolute; top: 0.5rem; left: 0.5rem; margin: 0; padding: 0.1rem 0.7rem; border-radius: 1rem; background: var(--yellow); color: var(--ink); font-size: 0.9rem; font-weight: 750 }

/* In a replay the board gives up what room it must, so that the order is in the window with it. */
.with-order .track { display: flex; flex-direction: column; gap: 0.5rem; max-height: var(--room) }
.track .replay-order { flex: none; font-size: 1rem }

/* This is the only place that says what a small screen is. Browsers can't name a media query, so
   it names a container instead, and the other sheets ask `@container small-screen (width > 0)`. */
@media (width < 56rem) or (height < 36rem) {
  .race { container: small-screen / inline-size }
  .race-number { top: 0.25rem; left: 0.25rem; padding: 0 0.5rem; font-size: 0.75rem }

  @media (orientation: portrait) {
    .race {
      /* These are measured at 360 by 640 on a touch screen, and rounded up. */
      --tallest-turn: 17rem;    /* the turn's panel, with its forecast and its button to seal */
      --tallest-warning: 7rem;  /* the truck's, with two lines for who called it */

      /* It's one column, so that a warning among the panels can stick anywhere along it. */
      display: flex;
      flex-direction: column;
      place-content: normal;
      align-items: normal;
      gap: 0.75rem;
      max-width: 36rem;
      padding: 0.75rem;
    }

    .panels { display: contents }
    .track { position: relative; top: 0 }

    /* The board keeps one size through a turn. Below 15rem it would be too small to read. */
    .driving .race-board { max-height: max(15rem, var(--room) - var(--tallest-turn)) }

    /* Each warning asks the server for itself, so only the page's markup tells if there is one. */
    .with-order:has(:global(.pinned)) .track { max-height: calc(var(--room) - var(--tallest-warning)) }
  }

  @media (orientation: landscape) {
    .race {
      --room: calc(100dvh - var(--header) - 1rem);
      --widest-track: 47%;     /* At 640 by 360, that leaves the 20rem that a turn's panel needs. */
      --tallest-order: 9.5rem; /* a line for each of six cars, and a gap */

      grid-template-columns: min(var(--room), var(--widest-track)) minmax(0, 27rem);
      gap: 0.5rem;
      padding: 0.5rem;
    }

    .track { top: calc(var(--header) + 0.5rem) }

    /* There's no room for a replay's order below the board, so it goes above the panels. */
    .with-order .track { position: relative; top: 0; grid-area: 1 / 1 / 2 / 3; display: grid; grid-template-columns: subgrid; align-items: start }
    .with-order .panels { position: relative; grid-area: 1 / 2; margin-top: var(--tallest-order) }
  }
}
