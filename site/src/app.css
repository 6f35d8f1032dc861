.welcome { display: grid; gap: 2rem 4rem; align-items: center }
h2 { margin-bottom: 1rem }

@media (min-width: 48rem) {
  .welcome { grid-template-columns: repeat(2, minmax(0, 1fr)) }
}
