.cup { --gap: 0.6rem; padding: 1rem }
h2 { font-size: 1.2rem }

/* Five races and a name have to fit on a phone. */
.points :global(:is(th, td)) { width: 1%; min-width: 0; padding-inline: 0.3rem }
.points :global(:is(th, td):first-child) { width: auto; white-space: normal }
.driver { display: flex; align-items: center; gap: 0.4rem; overflow-wrap: anywhere }
.driver :global(.car-icon) { width: 1.8em }
.mine { font-weight: 700 }

nav { --gap: 0.3rem }
nav a { padding-inline: 0.5rem }
nav a[aria-current] { background: var(--yellow); color: var(--ink) }
