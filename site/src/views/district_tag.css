.tag {
  position: relative;
  display: grid;
  grid-template-columns: 1fr;
  gap: 0.3em;
  width: 11.4em;
  padding: 0.35em 0.45em 0.4em;
  border: 0.13em solid var(--ink);
  border-radius: 0.6em;
  background: var(--paper);
  box-shadow: 0 0.2em 0 #22283f40;
  color: var(--ink);
  font: inherit;
  text-align: start;
  cursor: pointer;
  transition: box-shadow 0.15s, scale 0.15s;
}

.tag.open { box-shadow: 0 0 0 0.25em #fff9 }
.tag.open:is(:hover, :focus-visible, .aimed) { scale: 1.04; box-shadow: 0 0 0 0.3em var(--gold) }

.bars { display: grid; grid-template-columns: auto 1fr 2em; align-items: center; gap: 0.1em 0.35em }
.bars > span { font-size: 0.85em; color: var(--faint-ink) }
.bars b { text-align: end; font-variant-numeric: tabular-nums }
.your-total { color: var(--you) }
.polled { color: var(--rival) }

.track {
  position: relative;
  height: 0.8em;
  border-radius: 0.2em;
  background: #22283f14;
  overflow: hidden;
}

.track i { position: absolute; inset: 0 auto 0 0; transition: width 0.5s }
.yours { background: var(--you) }
.certain { background: var(--rival) }
.possible { background: repeating-linear-gradient(-45deg, var(--rival) 0 1px, #5a44a822 0 4px) }

.soft-spot {
  position: absolute;
  top: -2.15em;
  right: -0.7em;
  width: 2.6em;
  height: 2.6em;
  padding: 0.25em;
  border: 0.1em solid var(--ink);
  border-radius: 50%;
  background: var(--tint);
}

.heart {
  position: absolute;
  top: -0.45em;
  right: -0.3em;
  color: #d8274d;
  font-size: 1.2em;
  text-shadow: 0 0 2px #fff;
}

.offer {
  position: absolute;
  top: -1.85em;
  left: -0.6em;
  padding: 0.15em 0.55em;
  border: 0.13em solid var(--ink);
  border-radius: 1em;
  background: #fff;
  white-space: nowrap;
  animation: pop 0.2s ease-out;
}

.offer b { font: 700 1.35em / 1.1 var(--font-heading) }
.offer small { font-size: 0.9em; color: inherit }
.offer.loved { background: var(--gold) }
.offer.stale { background: #5d6072; color: #fff }

.pile {
  display: flex;
  justify-content: center;
  width: 11.6em;
  height: 3em;
  margin: 0.3em 0 0;
  padding: 0;
  list-style: none;
}

/* The cards overlap once there are too many to lie side by side. */
.pile li { flex: 0 1 2.3em; min-width: 0; margin: 0 }
.pile li:last-child { flex-shrink: 0 }

.small-card {
  position: relative;
  display: grid;
  grid-template-columns: 1.6em;
  place-content: center;
  width: 2.1em;
  height: 3em;
  padding: 0;
  border: 0.1em solid var(--ink);
  border-radius: 0.3em;
  background: var(--you);
  color: #fff;
  font: 700 1em / 1.1 var(--font-sans);
  text-align: center;
}

.small-card > :global(.favor-badge) {
  position: absolute;
  top: -0.5em;
  left: -0.5em;
  font-size: 0.85em;
}

.small-card.new {
  background: var(--tint);
  color: var(--ink);
  rotate: 5deg;
  cursor: pointer;
  animation: pop 0.25s ease-out;
}

@keyframes pop { from { scale: 1.6; opacity: 0 } }
