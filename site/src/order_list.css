.order { columns: 13em 3; column-gap: 1.25rem; column-rule: 1px solid var(--border); margin: 0; padding: 0; list-style: none; color: var(--foreground); font-size: 0.85rem }
li { display: flex; align-items: center; gap: 0.3rem; margin: 0; break-inside: avoid }
li :global(.car-icon) { width: 1.6em }
.position { flex: none; width: 1.3em; text-align: end }
.name { flex: 1; min-width: 0; overflow: hidden; font-weight: 650; text-overflow: ellipsis; white-space: nowrap }
.to-go { color: var(--muted-foreground); white-space: nowrap }
