.champion { display: grid; justify-items: center; padding: 1rem; border-radius: var(--radius); background: linear-gradient(160deg, #ffe58a, #ffc21a) }
h2, .champion p { color: var(--ink) }
h2 { font-size: 1.8rem; overflow-wrap: anywhere }
.crown { width: 3.5rem; height: 3.5rem; color: var(--ink); fill: white }

@media (prefers-reduced-motion: no-preference) {
  .crown { animation: cheer 0.6s ease-in-out 4 }
}

@keyframes cheer {
  25% { transform: translateY(-0.4rem) rotate(-10deg) }
  75% { transform: translateY(-0.4rem) rotate(10deg) }
}
