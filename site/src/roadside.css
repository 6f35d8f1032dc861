.tow-warning { display: flex; align-items: center; gap: 0.7rem }
.tow-warning p { display: grid; flex: 1; margin: 0; line-height: 1.3 }

/* It stays in the window, below the header, however the page is scrolled. */
.tow-warning { position: sticky; top: 3.5rem; bottom: 0.25rem; z-index: 1 }
