.race { display: grid; gap: 0.75rem; align-items: start; width: 100%; max-width: 36rem; margin-inline: auto; padding: 0.75rem }
.panels { display: grid; grid-template-columns: minmax(0, 1fr); gap: 0.75rem }
h1 { overflow-wrap: anywhere }
