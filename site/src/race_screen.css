.race { display: grid; grid-template-columns: minmax(0, 1fr); gap: 0.75rem; align-items: start; align-content: start; width: 100%; max-width: 36rem; margin-inline: auto; padding: 0.75rem }
.panels { display: grid; grid-template-columns: minmax(0, 1fr); gap: 0.75rem }
h1 { overflow-wrap: anywhere }

/* On a wide screen the board fills the window's height, and stays put while the panels scroll. */
@media (min-width: 56rem) {
  .race { grid-template-columns: minmax(20rem, calc(100dvh - var(--look-bars) - 2rem)) 27rem; gap: 1.25rem; justify-content: center; max-width: none; padding: 1rem }
  .track { position: sticky; top: calc(var(--look-bars) + 1rem) }
}
