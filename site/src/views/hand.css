/* The controls go below the hand if they don't fit beside it. */
.tray {
  grid-area: tray;
  display: flex;
  flex-wrap: wrap;
  align-items: center;
  justify-content: center;
  gap: 1rem;
  padding: 0.75rem;
  border-radius: 1rem 1rem 0 0;
  background: var(--ink);
  color: var(--paper);
}

.hand {
  display: flex;
  gap: 0.55em;
  margin: -2em 0 0;
  padding: 0;
  list-style: none;
  outline: none;
  font-size: clamp(11px, min(1.25vw, 2.1vh), 20px);
}

.hand li { margin: 0; animation: deal 0.45s calc(var(--place) * 70ms) backwards ease-out }
@keyframes deal { from { translate: 4em 3em; rotate: 12deg; opacity: 0 } }

.hand-card {
  position: relative;
  display: block;
  padding: 0;
  border-radius: 0.6em;
  font: inherit;
  cursor: pointer;
  user-select: none;
  box-shadow: 0 0.15em 0.5em #0005;
  transition: translate 0.15s, rotate 0.15s;
}

@media (hover: hover) { .hand-card:hover { translate: 0 -0.3em } }

.hand-card[aria-pressed="true"] {
  translate: 0 -0.9em;
  rotate: -2deg;
  box-shadow: 0 0 0 0.3em var(--gold), 0 0.5em 1em #0006;
}

.hand-card.laid { translate: 0 0.4em; animation: turn 0.25s ease-out }
@keyframes turn { from { scale: 0 1 } }

.hand-card > :global(.favor-badge) { position: absolute; top: -0.3em; right: -0.2em; font-size: 1.4em }

.lifted { opacity: 0.35 }

/* The card hangs below the pointer, so that it doesn't hide what it would be worth. */
.in-flight {
  position: fixed;
  z-index: 3;
  translate: -20% 0.4em;
  rotate: 8deg;
  font-size: 11px;
  filter: drop-shadow(0 0.4em 0.5em #0006);
  pointer-events: none;
}

.address {
  position: absolute;
  inset: 50% 0.4em auto;
  translate: 0 -50%;
  display: grid;
  gap: 0.3em;
  padding: 0.7em 0.2em;
  border-radius: 0.3em;
  background: var(--paper);
  color: var(--ink);
  line-height: 1.05;
  text-align: center;
  white-space: normal;
}

.address b { font-family: var(--font-heading) }
.address small { font-size: 0.8em; color: var(--faint-ink) }

/* At every size, something stands between the button that restarts the week and the one that ends it. */
.controls {
  display: grid;
  grid-template-columns: auto auto 1fr;
  gap: 0.5rem;
  flex: 1;
  max-width: 20rem;
}

.controls .big { padding-inline: 0.6rem }
.prompt { grid-column: 1 / -1; min-height: 2.6em; margin: 0; font-size: 0.95rem; line-height: 1.3 }
.nudge { color: var(--gold); font-weight: 600 }

.restart {
  display: grid;
  place-content: center;
  justify-items: center;
  gap: 0.1rem;
  width: 3.4rem;
  height: auto;
  padding: 0.15rem;
  border: 1px solid #ffffff55;
  border-radius: 0.6rem;
  color: var(--paper);
  font: 700 0.8rem / 0.95 var(--font-heading);
  text-align: center;
  white-space: normal;
  cursor: pointer;
}

.restart:hover { background: #fff2 }

/* With the newspaper beside it, a small window's tray has no room for three buttons across. */
@media (min-width: 901px) and (max-width: 75em) { /* tight tray */
  .tray { gap: 0.75rem; padding: 0.5rem }
  .controls { grid-template-columns: auto 1fr; gap: 0.3rem; max-width: 16rem }
  .controls .big { grid-column: 1 / -1; padding-block: 0.4rem; font-size: 1rem }
  .prompt { grid-row: 2; font-size: 0.8rem }
}

@media (max-width: 900px) { /* narrow */
  .tray {
    position: sticky;
    bottom: 0;
    z-index: 2;
    flex-flow: column;
    gap: 0.45rem;
    padding: 0.5rem 0.75rem 0.4rem;
  }

  .hand { gap: 0.35em; font-size: min(2.7vw, 14px) }

  .controls {
    flex: none;
    grid-template-columns: 1fr auto auto;
    row-gap: 0.2rem;
    width: 100%;
    max-width: 32rem;
  }

  .controls .big { font-size: 1rem }
  .prompt { min-height: 0; font-size: min(0.8rem, 3.3vw); line-height: 1.2; text-align: center }

  .restart {
    grid-auto-flow: column;
    align-items: center;
    justify-self: start;
    gap: 0.3rem;
    width: auto;
    padding-inline: 0.5rem;
  }
}

/* A phone with a large font has no width to spare. */
@media (max-width: 22em) { /* cramped */
  .restart { grid-auto-flow: row; gap: 0.1rem; padding-inline: 0.3rem }
}

/* A phone on its side has no height to spare. */
@media (max-width: 900px) and (max-height: 500px) { /* phone on its side */
  .tray { flex-flow: row wrap; gap: 0.6rem; padding-block: 0.3rem }
  .hand { font-size: 9px }
  .controls { flex: 1 }
}
