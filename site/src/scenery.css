.curb { fill: var(--curb) }
.road { fill: var(--asphalt) }
.island { fill: var(--island) }
.space { fill: none; stroke: #ffffff38; stroke-width: 1.5 }
.space.inner { fill: #ffffff12 }
.dashes { fill: none; stroke: #ffffffcc; stroke-width: 3; stroke-dasharray: 12 10 }
.chevrons { fill: none; stroke: #ffffff30; stroke-width: 4; stroke-linecap: round; stroke-linejoin: round }

.tree { fill: var(--tree) }
.tree > :last-child { fill: var(--treetop) }

.sign { color: white }
.sign rect { fill: var(--sign); stroke: currentColor; stroke-width: 2.5 }
.sign text { fill: currentColor; font-size: 16px; font-weight: 700; text-anchor: middle }
.sign.mine { color: var(--ink) }
.sign.mine rect { fill: var(--yellow); filter: drop-shadow(0 0 12px #ffe98a) }

/* A race's small board needs larger signs, which are drawn a little nearer its center so that they
   fit. */
@container small-screen (width > 0) {
  .sign { scale: 0.98 }
  .sign > rect { scale: 1.24 1 }
  .sign text { font-size: 24.5px; letter-spacing: -0.03em }
}
