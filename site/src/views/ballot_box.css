/* The landmark sets the heading's height. If that changes, so must box_fit.css's --heading-height. */
header { display: flex; align-items: end; gap: 1rem }

header > :global(.landmark) {
  flex: none;
  padding: 0.6em 0.3em 0;
  border-radius: 4em 4em 0.4em 0.4em;
  background: #f6e7bd;
  font-size: 0.85rem;
}

h2 { margin: 0; font-size: clamp(1.6rem, 3.2vw, 2.6rem); font-weight: 700; line-height: 1 }
h2 small { margin-left: 0.3em; color: var(--gold); font-size: 0.55em; white-space: nowrap }

.tally {
  /* box_fit.css works out from these how large the cards can be. */
  --score-width: 5.5em;
  --score-gap: 1em;
  --tally-padding-top: 0.9em;
  --tally-padding-sides: 1em;
  --tally-padding-bottom: 0.5em;

  /* These shrink with the cards, so like a card's size they're counts of its ems. A slot holds a
     card, and its week beneath it. */
  --card-gap: 0.55;
  --week-label-height: 1.55;
  --slot-height: calc(var(--card-height) + var(--week-label-height));

  display: flex;
  align-items: center;
  gap: var(--score-gap);
  padding: var(--tally-padding-top) var(--tally-padding-sides) var(--tally-padding-bottom);
  border: 2px solid transparent;
  border-radius: 1em;
  background: #ffffff0d;
  font-size: clamp(11px, min(1.4vw, 2.05vh), 21px);
  transition: border-color 0.4s, background 0.4s;
}

.tally-you { --side: var(--you) }
.tally-rival { --side: var(--rival) }
.won { border-color: var(--side); background: color-mix(in srgb, var(--side) 18%, transparent) }

.score {
  display: grid;
  flex: none;
  width: var(--score-width);
  margin: 0;
  color: var(--side);
  font-family: var(--font-heading);
  font-weight: 700;
  text-align: center;
}

.score span { font-size: 1.3em }
.score b { font-size: 3.6em; line-height: 1 }
.absent { margin: 0; color: #b9bccb; font: italic 1.3em var(--font-heading); white-space: nowrap }

ul {
  display: flex;
  flex-wrap: wrap;
  gap: calc(var(--card-gap) * 1em);
  min-height: calc(var(--slot-height) * 1em);
  margin: 0;
  padding: 0;
  list-style: none;
}

li {
  container-type: inline-size;
  width: calc(var(--card-width) * 1em);
  height: calc(var(--slot-height) * 1em);
  margin: 0;
  perspective: 30em;
}

/* With its margin, this has to fit --week-label-height. */
.when { display: block; margin-top: 0.2em; color: #b9bccb; font-size: 0.9em; text-align: center }

.turned { position: relative; display: block; animation: flip 0.35s ease-out }
@keyframes flip { from { transform: rotateY(90deg) scale(1.15) } }
.wasted > :global(.face) { filter: grayscale(0.85) brightness(0.8); transition: filter 0.5s }

.ribbon {
  position: absolute;
  inset: -1.15em -0.1em auto;
  display: flex;
  align-items: center;
  gap: 0.3em;
  border-radius: 1em;
  background: var(--gold);
  color: var(--ink);
  font-size: 0.85em;
  font-weight: 700;
  white-space: nowrap;
}

.hushed {
  z-index: 1;
  border-radius: 0.6em;
  box-shadow: 0 0 1.2em 0.25em #5fe0d0;
  animation: exposed 1.5s ease-in-out;
}

.hushed .ribbon {
  background: var(--hush);
  color: #fff;
  animation: stamp 0.3s 0.5s backwards ease-in;
}

@keyframes exposed {
  from { transform: rotateY(90deg) scale(1.15) }
  30%, 75% { transform: scale(1.45) rotate(-4deg); box-shadow: 0 0 5em 2em #5fe0d0aa }
}

.note {
  position: absolute;
  top: 0.45em;
  right: 0.4em;
  padding: 0 0.45em;
  border-radius: 1em;
  background: var(--faint-ink);
  color: #fff;
  font-size: 0.78em;
}

.loved { background: var(--gold); color: var(--ink) }

.stamp {
  position: absolute;
  inset: 2.6em 0.15em auto;
  display: grid;
  padding: 0.2em 0;
  border: 0.18em solid;
  border-radius: 0.25em;
  background: #fffaf0e6;
  color: #b3122f;
  line-height: 1.05;
  text-align: center;
  rotate: -12deg;
  animation: stamp 0.3s 0.25s backwards ease-in;
}

.stamp b { font-size: 1.1em; text-transform: uppercase }
.stamp small { color: inherit; font-size: 0.85em }
@keyframes stamp { from { scale: 2.4; opacity: 0 } }

/* A card that's been shrunk to under 80 pixels across gives up its ornaments, so that what matters
   can stay large enough to read. */
@media (min-width: 901px) { /* wide */
  @container (width < 80px) {
    .turned :global(:is(.caption, .favor-badge)) { display: none }

    .turned :global(.title) {
      align-content: center;
      height: 2em;
      font-size: 1.1em;
      line-height: 0.95;
      text-align: center;
      white-space: normal;
    }

    .turned :global(.picture) { margin-bottom: 0.1em }
    .turned :global(.strength) { font-size: 1.5em }
    .when { font-size: 1em; line-height: 1 }
    .ribbon { top: -0.95em; justify-content: center; font-size: 1.1em; line-height: 1.15 }
    .note { right: 0.2em; padding-inline: 0.3em; font-size: 0.9em; line-height: 1.3 }
    .stamp small { font-size: 1em }
  }
}

@media (max-width: 640px) { /* phone */
  .tally { gap: 0.5em; padding-inline: 0.5em; font-size: 10.5px }
  header > :global(.landmark) { font-size: 9.6px }
}
