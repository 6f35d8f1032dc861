.rules { display: grid; grid-template-columns: repeat(auto-fit, minmax(min(17rem, 100%), 1fr)); gap: 1rem 2rem; margin: 0; padding: 0; list-style: none }
li { display: grid; grid-template: auto 1fr / auto 1fr; gap: 0.1rem 0.8rem; margin: 0 }
p { margin: 0 }
.emblem { grid-row: span 2; width: 2.5rem; height: 2.5rem; padding: 0.55rem; border-radius: 10px; background: var(--sign); color: white }
