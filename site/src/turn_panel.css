.turn { --gap: 0.75rem; padding: 1rem }

.sat-nav { display: flex; align-items: center; gap: 0.7rem; padding: 0.45rem 0.9rem; border-radius: var(--radius); background: var(--yellow); color: var(--ink) }
.sat-nav p { display: grid; margin: 0; line-height: 1.25 }
.sat-nav small { color: inherit }
.sat-nav strong { font-size: 1.15rem }
.emblem { width: 1.9rem; height: 1.9rem }
.sat-nav .distance { margin-inline-start: auto; text-align: end }

h2 { font-size: 1.2rem }

.moves { display: grid; grid-template-columns: repeat(3, minmax(0, 1fr)); gap: 0.5rem }
.move { position: relative; display: flex; flex-direction: column; justify-content: start; gap: 0.15rem; height: auto; padding: 0.6rem 0.25rem; white-space: normal }
.move[aria-pressed=true] { background: var(--amber); color: var(--ink); opacity: 1 }
.move.fib[aria-pressed=true] { background: var(--fib); color: white }
.move .key { position: absolute; top: 0.3rem; left: 0.4rem }
.move[aria-pressed=true] .key :global(kbd) { border-color: currentColor; background: none; color: inherit }
.pointer { width: 2rem; height: 2rem; color: inherit }
.move[aria-pressed=true] .pointer { fill: currentColor }
.about { display: grid; font-size: 0.78rem; font-weight: 400 }
.cost { font-weight: 700 }

.seal { width: 100%; min-height: 3rem; font-size: 1.05rem }

/* A phone has to fit the board and all of this panel, which race_screen.css leaves
   --tallest-turn for. */
@container small-screen (width > 0) {
  .turn { --gap: 0.3rem; padding: 0.4rem 0.5rem }

  .sat-nav { gap: 0.4rem; padding: 0.1rem 0.6rem }
  .sat-nav p { line-height: 1.1 }
  .sat-nav small { font-size: 0.7rem }
  .sat-nav strong { font-size: 1rem }
  .emblem { width: 1.5rem; height: 1.5rem }

  h2 { font-size: 1rem; line-height: 1.2 }
  hgroup p, .forecast { margin: 0; font-size: 0.8rem; line-height: 1.2 }
  .forecast { overflow: hidden; text-overflow: ellipsis; white-space: nowrap }

  .moves { gap: 0.3rem }
  .move { gap: 0; padding-block: 0.2rem; font-size: 0.875rem; line-height: 1.15 }
  .pointer { width: 1.2rem; height: 1.2rem }
  .seal { min-height: 2.75rem }
}
