@import "stet/look";

/* The green of a road sign. The build works out the page's colors from it. */
@palette { color: #0b7a4b; gray: warm }

:root {
  --radius: 12px;
  --yellow: #ffd43b;
  --ink: #14171c;
  --amber: #ffb400;
  --fib: #7a3fd1;
  --asphalt: #343a43;
  --sign: #0b6b43;
  --curb: #e4e0d3;
  --island: #1d7a4e;
  --tree: #4f9d55;
  --treetop: #66b465;
  --grass: #9ad07f;
}

@media (prefers-color-scheme: dark) {
  :root {
    --curb: #6d716c;
    --island: #17503a;
    --tree: #1a4630;
    --treetop: #23573b;
    --grass: #2a5a3e;
  }
}

h1, h2 { font-weight: 750; letter-spacing: -0.02em }

/* Any sentence may have a driver's name in it. */
p, .alert > span, dialog h2 { overflow-wrap: anywhere }

/* The header's height. On a phone the look counts a bar at the foot too, which this page lacks. */
.shell { --header: var(--look-bars) }

@media (max-width: 48rem) {
  .shell { --header: 3.25rem }
}

.brand { margin-inline: 0 auto; white-space: nowrap }
.account { gap: 0; flex-wrap: nowrap }
.account > :is(a, button) { padding-inline: 0.45rem }
.account .wide-only { max-width: 16rem; overflow: hidden; text-overflow: ellipsis }

/* A touch screen's larger text would make the header wider than a narrow phone. */
@media (pointer: coarse) and (width < 24.25rem) {
  .brand { font-size: 0.9rem }
}

.sign-in { width: 100%; max-width: 26rem }
.sign-in button { width: 100% }
.signed-out { visibility: hidden }
.sign-in-again { width: 26rem; border: 0; background: none; box-shadow: none }
.sign-in-again[open] { display: grid; gap: 1rem }
.sign-in-again > .row { order: -1 }
.sign-in-again::backdrop { background: var(--background) }
fieldset[name=code] { display: contents }
