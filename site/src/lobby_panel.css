.plate {
  padding: 0.1em 0.5em;
  border: 3px solid var(--ink);
  border-radius: 8px;
  background: var(--yellow);
  color: var(--ink);
  font: 800 1.3rem/1.6 ui-monospace, monospace;
  letter-spacing: 0.05em;
  user-select: all;
}

h2 small { margin-inline-start: 0.3em; font-weight: 500 }
.name { flex: 1 1 0; min-width: 0; font-weight: 600; overflow-wrap: anywhere }
button.primary { width: 100%; min-height: 3rem; font-size: 1.05rem }

.length { display: flex; align-items: center; gap: 0.5rem; font-weight: 600 }
.segmented { display: flex; width: 100% }
.segmented button { flex: 1 1 auto; padding-inline: 0.3rem }
