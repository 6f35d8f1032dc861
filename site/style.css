@import "stet/look";

/* The green of a road sign. The build works out the page's colors from it. */
@palette { color: #0b7a4b; gray: warm }

:root {
  --radius: 12px;
  --amber: #ffb400;
  --asphalt: #343a43;
  --sign: #0b6b43;
}

h1, h2 { font-weight: 750; letter-spacing: -0.02em }
.brand { white-space: nowrap }

.sign-in { width: 100%; max-width: 24rem; margin-inline: auto }
.signed-out { visibility: hidden }
.sign-in-again { width: 26rem; border: 0; background: none; box-shadow: none }
.sign-in-again[open] { display: grid; gap: 1rem }
.sign-in-again > .row { order: -1 }
.sign-in-again::backdrop { background: var(--background) }
fieldset[name=code] { display: contents }
