.card { padding: 0.35rem 0.5rem 0.35rem 1rem }
.log { margin: 0; padding: 0; list-style: none }
li { display: grid; grid-template-columns: 4.4rem minmax(0, 1fr) auto; gap: 0.4rem; align-items: center; padding-block: 0.35rem }
li + li { border-top: 1px solid var(--border); color: var(--muted-foreground) }
p { margin: 0 }
li > :global(.order) { grid-column: 1 / -1; margin-inline-end: 0.5rem }
