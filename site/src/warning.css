/* It stays in the window, below the header, however the page is scrolled. */
.pinned { position: sticky; top: calc(var(--header) + 0.25rem); bottom: 0.25rem; z-index: 1 }

.pinned { display: flex; align-items: center; gap: 0.7rem; padding-block: 0.5rem }
.pinned > :global(p) { display: grid; flex: 1; margin: 0; font-size: 0.875rem; line-height: 1.3 }
.countdown { display: grid; gap: 0.1rem; text-align: center }
