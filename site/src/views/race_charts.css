.races { display: grid; grid-template-columns: repeat(4, 1fr); gap: 1rem 2rem }
figure { margin: 0 }
figcaption { color: inherit; font: 700 1.05rem var(--font-heading) }
svg { display: block; width: 100%; overflow: visible }

text { fill: var(--faint-ink); font: 5.8px var(--font-sans); text-anchor: middle }
.level { text-anchor: end }
.rule { stroke: #22283f26; stroke-width: 0.5 }

.side-you, .gap-you { color: var(--you) }
.side-rival, .gap-rival { color: var(--rival) }

.gap {
  fill: currentColor;
  fill-opacity: 0.18;
  stroke: currentColor;
  stroke-width: 0.6;
  stroke-dasharray: 1.5 1.5;
}

p { margin: 0; font-size: 0.9rem; font-style: italic }

polyline {
  fill: none;
  stroke: currentColor;
  stroke-width: 1.5;
  stroke-linejoin: round;
  stroke-linecap: round;
}

/* The mayor's line is the wider, so that it still shows where yours lies on top of it. */
polyline.side-rival { stroke-width: 2.4 }
circle { fill: #fbf8ef; stroke: var(--rival); stroke-width: 0.9 }

.key { display: grid; align-content: center; gap: 0.5rem; margin: 0; padding: 0; list-style: none }
.key li { display: flex; align-items: center; gap: 0.6rem; margin: 0 }
.key i { flex: none; width: 1.4rem; height: 4px; border-radius: 2px; background: currentColor }

.key .shade { height: 0.9rem; border: 1px dashed; background: #22283f22 }

.key .dot {
  width: 0.7rem;
  height: 0.7rem;
  margin-inline: 0.35rem;
  border: 2px solid var(--rival);
  border-radius: 50%;
  background: none;
}

@media (max-width: 640px) { /* phone */
  .races { grid-template-columns: 1fr 1fr; gap: 1rem }
  text { font-size: 7.5px }
  .key { font-size: 0.9rem }
}
