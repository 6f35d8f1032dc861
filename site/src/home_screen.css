.hero { display: grid; gap: 3rem; align-items: center }
.host { width: 100%; max-width: 22rem; min-height: 3rem; font-size: 1.05rem }
form { max-width: 22rem }
form > div { flex: 1 1 0 }
.title { flex: 1 1 8rem; min-width: 0; overflow-wrap: anywhere }
.badge { max-width: 45%; height: auto; white-space: normal; overflow-wrap: anywhere }
.title a { font-weight: 600 }

/* Four numbers and a name have to fit on a phone. */
.standings :global(table) { min-width: 0; table-layout: auto }
.standings :global(:is(th, td):not(:first-child)) { width: 1%; padding-inline-start: 0 }
.standings :global(:is(th, td):first-child) { width: 100%; min-width: 0; max-width: 0 }

@media (min-width: 48rem) {
  .hero { grid-template-columns: minmax(0, 1fr) 22rem }
}
