.council { width: 100%; max-width: 24rem; margin: 0 auto }
svg { display: block; width: 100% }
text { fill: currentColor; font: 10px var(--font-heading); text-anchor: middle }
.goal { font-size: 24px; font-weight: 700 }

.seat { fill: #8888a033; stroke: #8888a088; stroke-width: 0.8; transition: fill 0.6s }
.yours { fill: var(--you); stroke: none }
.theirs { fill: var(--rival); stroke: none }

figcaption { display: flex; justify-content: space-between; font: 700 1.1rem var(--font-heading) }
figcaption b { font-size: 2.2rem }
.your-seats { color: var(--you) }
.their-seats { color: var(--rival) }

.result-map { --marker-size: 2.6cqw; --landmark-width: 6.4em; padding: 2%; color: var(--ink) }
.result-map :global(.nameplate) { flex-direction: column; gap: 0.15em; margin-top: 0.3em }
