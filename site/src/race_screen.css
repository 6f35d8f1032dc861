/* This is one column, so that a warning among the panels can stick anywhere along it. */
.race { display: flex; flex-direction: column; gap: 0.75rem; width: 100%; max-width: 36rem; margin-inline: auto; padding: 0.75rem }
.panels { display: contents }

/* --room is the height that's left for the track. */
.race { --header: var(--look-bars); --room: calc(100dvh - var(--header) - 2rem) }

/* On a phone the look counts a bar at the foot too, which this page doesn't have. */
@media (max-width: 48rem) {
  .race { --header: 3.25rem }
}

h1 { overflow-wrap: anywhere }

.track { position: relative; scroll-margin-top: calc(var(--header) + 0.5rem) }
.track > :global(.board) { min-height: 0; max-height: var(--room) }

/* In a replay the board gives up what room it must, so that the order is in the window with it. */
.track:has(> :global(.order)) { display: flex; flex-direction: column; gap: 0.5rem; max-height: var(--room) }
.track > :global(.order) { flex: none; font-size: 1rem }

/* A long name mustn't make the truck's warning cover the order. */
.track:has(> :global(.order)) + .panels :global(.caller) { display: -webkit-box; overflow: hidden; -webkit-box-orient: vertical; -webkit-line-clamp: 2 }

.race-number { position: absolute; top: 0.5rem; left: 0.5rem; margin: 0; padding: 0.1rem 0.7rem; border-radius: 1rem; background: var(--yellow); color: var(--ink); font-size: 0.9rem; font-weight: 750 }

/* Upright, the board leaves room for the tallest turn, so it keeps one size from step to step. A
   replay leaves room for a warning. */
@media (orientation: portrait) and (width < 56rem) {
  .race:has(:global(.turn)) .track > :global(.board) { max-height: max(15rem, var(--room) - 17rem) }
  .race:has(:global(.pinned)) .track:has(> :global(.order)) { max-height: calc(var(--room) - 7rem) }
}

/* On a wide screen the board fills the window's height, and stays put while the panels scroll. */
@media (min-width: 56rem) {
  .race { display: grid; grid-template-columns: minmax(20rem, var(--room)) 27rem; align-items: start; align-content: start; gap: 1.25rem; justify-content: center; max-width: none; padding: 1rem }
  .panels { display: flex; flex-direction: column; gap: 0.75rem }
  .track { position: sticky; top: calc(var(--header) + 1rem) }
}

/* So it does on a phone that's on its side. */
@media (orientation: landscape) and ((width < 56rem) or (height < 36rem)) {
  .race { --room: calc(100dvh - var(--header) - 1rem) }
  .race { display: grid; grid-template-columns: min(var(--room), 47%) minmax(0, 27rem); place-content: start center; align-items: start; gap: 0.5rem; max-width: none; padding: 0.5rem }
  .panels { display: flex; flex-direction: column; gap: 0.75rem }
  .track { position: sticky; top: calc(var(--header) + 0.5rem) }

  /* There's no room for a replay's order below the board, so it goes above the panels. */
  .track:has(> :global(.order)) { position: relative; top: 0; grid-area: 1 / 1 / 2 / 3; display: grid; grid-template-columns: subgrid; align-items: start }
  .track:has(> :global(.order)) + .panels { position: relative; grid-area: 1 / 2; margin-top: 9.5rem }
}

/* A small board needs larger signs, which are drawn a little nearer its center so that they fit. */
@media (width < 56rem) or (height < 36rem) {
  .track :global(.sign) { scale: 0.98 }
  .track :global(.sign > rect) { scale: 1.24 1 }
  .track :global(.sign > text) { font-size: 24.5px; letter-spacing: -0.03em }
  .race-number { top: 0.25rem; left: 0.25rem; padding: 0 0.5rem; font-size: 0.75rem }
}
