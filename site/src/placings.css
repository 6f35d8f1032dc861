.placings { text-align: start }
li { flex-wrap: nowrap; gap: 0.6rem; padding-block: 0.4rem }
.position { flex: none; width: 1.3rem; color: var(--muted-foreground); text-align: end }
.who { flex: 1 1 0; min-width: 0; line-height: 1.25; overflow-wrap: anywhere }
.who small { white-space: normal }
