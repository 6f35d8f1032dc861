.board { display: block; width: 100%; height: auto; border-radius: 20px; background: var(--grass) }

.island-text { fill: #ffffffdd; font-size: 19px; font-weight: 600; text-anchor: middle }
.island-text .main { fill: white; font-size: 62px; font-weight: 800 }

.option { fill: none; stroke: var(--yellow); stroke-width: 2.5; stroke-linejoin: round }
.option.intended { fill: var(--yellow); fill-opacity: 0.333 }
.contested { fill: #ff4d4d66; stroke: #ff6b6b; stroke-width: 3; stroke-linejoin: round }
.arrow { fill: none; stroke-width: 5; stroke-linecap: round }
.arrow circle { fill: var(--asphalt) }

.car { transform: rotate(var(--end-angle)) translateY(var(--end-radius)) rotate(var(--heading)) scale(1.15) }
.car text { fill: var(--ink); font-size: 14px; font-weight: 800; text-anchor: middle; text-transform: uppercase }
.halo { fill: var(--yellow); fill-opacity: 0.188; stroke: var(--yellow); stroke-width: 2 }

.callout { animation: announce 4s both }
.callout path { fill: white; stroke: var(--ink); stroke-width: 1.5 }
.callout text { fill: var(--ink); font-size: 16px; font-weight: 800; text-anchor: middle }
.callout.fib path { fill: var(--fib); stroke: white }
.callout.fib text { fill: white }

@keyframes announce {
  0%, 15%, 100% { opacity: 0 }
  20%, 90% { opacity: 1 }
}

@media (prefers-reduced-motion: no-preference) {
  .car { animation: drive 0.9s ease-in-out }
  .car.stalled { animation: stall 0.3s ease-in-out 3 }
}

@keyframes drive {
  from { transform: rotate(var(--start-angle)) translateY(var(--start-radius)) rotate(0deg) scale(1.15) }
}

@keyframes stall {
  50% { transform: rotate(calc(var(--end-angle) - 3deg)) translateY(var(--end-radius)) rotate(-6deg) scale(1.15) }
}
