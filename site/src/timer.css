[role=timer] { font-size: 1.25rem; font-variant-numeric: tabular-nums; white-space: nowrap }
