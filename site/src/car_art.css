.car-icon { flex: none; width: 2.4em; height: auto }
.blinker { fill: var(--amber); filter: drop-shadow(0 0 4px var(--amber)) }

@media (prefers-reduced-motion: no-preference) {
  .blinker { animation: blink 0.8s steps(1) infinite }
}

@keyframes blink { 50% { opacity: 0.15 } }
