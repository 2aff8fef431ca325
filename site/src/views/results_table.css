.results { --row-background: transparent; border: 0; background: none }
.results :global(:is(th, td)) { background: none; font-size: 1rem }

.side-you { --side: var(--you) }
.side-rival { --side: var(--rival) }
.winner { color: var(--side) }

.cards { display: flex; flex-wrap: wrap; align-items: center; gap: 0.25rem; min-height: 2.8rem }
.sum { width: 2.1rem; color: var(--side); font: 700 1.35rem var(--font-heading); text-align: start }

.token {
  position: relative;
  display: grid;
  grid-template-columns: 1.55rem;
  place-content: center;
  width: 2.1rem;
  height: 2.8rem;
  border: 1px solid var(--ink);
  border-radius: 0.3rem;
  background: var(--tint);
  font: 700 0.8rem / 1.1 var(--font-sans);
  text-align: center;
}

.token > :global(.favor-badge) { position: absolute; z-index: 1; top: -0.6em; left: -0.4em }

.when {
  display: block;
  color: var(--faint-ink);
  font: 0.7rem / 1.4 var(--font-sans);
  text-align: center;
}

.wasted { border-color: #22283f55; background: #ece8dc; color: var(--faint-ink) }
.wasted > :global(.art) { filter: grayscale(1); opacity: 0.6 }

.wasted::after {
  content: "";
  position: absolute;
  inset: 0 0 35%;
  background: linear-gradient(to top left, transparent 46%, #b3122f 48% 52%, transparent 54%);
}
