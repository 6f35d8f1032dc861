/* This is one column, so that a warning among the panels can stick anywhere along it. */
.race { display: flex; flex-direction: column; gap: 0.75rem; width: 100%; max-width: 36rem; margin-inline: auto; padding: 0.75rem }
.panels { display: contents }
h1 { overflow-wrap: anywhere }

.track { position: relative; scroll-margin-top: calc(var(--look-bars) + 0.5rem) }

/* In a replay the board gives up what room it must, so that the order is in the window with it. */
.track:has(> :global(.order)) { display: flex; flex-direction: column; gap: 0.5rem; max-height: calc(100dvh - var(--look-bars) - 2rem) }
.track > :global(.board) { min-height: 0 }
.track > :global(.order) { flex: none; font-size: 1rem }

/* On a phone that's on its side, there's more room beside the board than below it. */
@media (max-height: 30rem) and (width < 56rem) {
  .track:has(> :global(.order)) { flex-direction: row }
  .track > :global(.board) { min-width: 0 }
  .track > :global(.order) { align-self: center; width: 50% }
}

.race-number { position: absolute; top: 0.5rem; left: 0.5rem; margin: 0; padding: 0.1rem 0.7rem; border-radius: 1rem; background: #ffd43b; color: #14171c; font-size: 0.9rem; font-weight: 750 }

/* On a wide screen the board fills the window's height, and stays put while the panels scroll. */
@media (min-width: 56rem) {
  .race { display: grid; grid-template-columns: minmax(20rem, calc(100dvh - var(--look-bars) - 2rem)) 27rem; align-items: start; align-content: start; gap: 1.25rem; justify-content: center; max-width: none; padding: 1rem }
  .panels { display: flex; flex-direction: column; gap: 0.75rem }
  .track { position: sticky; top: calc(var(--look-bars) + 1rem) }
}
