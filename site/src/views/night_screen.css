.night {
  /* The candidates' colors are lighter here, so that they can be read in the dark. */
  --you: #ff8a5c;
  --rival: #ab98f5;
  --shallows: #27385a;

  /* box_fit.css works out from these how much height is left for the cards. */
  --edge: 1.25rem;
  --spacing-down: 0.9rem;
  --verdict-size: clamp(1.05rem, min(1.6vw, 2.6vh), 1.35rem);
  --verdict-line-height: 1.2;

  display: grid;
  grid-template-columns: minmax(0, 62rem) clamp(272px, 30vw, 25rem);
  place-content: center;
  gap: 1.5rem 2.5rem;
  min-height: calc(100dvh - var(--masthead));
  padding: var(--edge) 2rem;
  overflow: clip;
  background: radial-gradient(ellipse at 35% 0, #2f3a66, #141830 70%);
  color: var(--paper);
}

/* A card that's turning can reach right across the window, unseen. The night's edge keeps it off
   the masthead, and the buttons lie above it, so that it never takes a press. */
button { position: relative; z-index: 1 }

/* It's the container that a ballot box's cards are fitted across. */
.stage {
  container-type: inline-size;
  display: grid;
  align-content: space-between;
  gap: var(--spacing-down);
}

footer {
  display: flex;
  flex-wrap: wrap;
  align-items: center;
  justify-content: center;
  gap: 0.4rem 1.5rem;
  min-height: 3.6rem;
}

footer p {
  flex: 1 1 12rem;
  margin: 0;
  font: 700 var(--verdict-size) / var(--verdict-line-height) var(--font-heading);
}

footer .big { min-width: min(15rem, 100%) }

aside { display: grid; align-content: space-between; gap: 0.9rem }
aside :global(.sea-life) { display: none }

/* A district is blank paper until it's counted. */
aside :global(.land:not(.won-you, .won-rival)) { fill: #f4f1e4 }

.link { justify-self: center; color: #c9cce0 }

.exit-poll {
  display: grid;
  justify-items: center;
  align-content: center;
  min-height: min(27rem, 55vh);
  text-align: center;
}

.exit-poll h2 { margin: 0; font-size: clamp(2rem, 4.5vw, 3.4rem); font-weight: 700 }
.exit-poll p { max-width: 28rem; margin: 0.75rem 0 0; font-size: 1.2rem }
.exit-poll .warning { color: var(--rival); font-size: 1rem; font-style: italic }
.exit-poll > :global(.slip) { margin-top: 1rem }

.fan { display: grid; margin-bottom: 3.5em; font-size: clamp(11px, 1.4vw, 18px) }

.fan > span {
  grid-area: 1 / 1;
  rotate: var(--turn);
  transform-origin: 50% 170%;
  animation: fan 0.8s ease-out;
}

@keyframes fan { from { rotate: 0deg } }

@media (min-width: 901px) and (max-width: 1200px) { /* barely wide */
  .night { column-gap: 1.25rem; padding-inline: 1rem }

  /* In a wider window the council and the map hold the stage open, which keeps the button still
     between boxes. Here they're too small, so this stands in for their height. It has to stay within
     a button's height of the fullest box in a window 650 high, as box_fit.tests checks. */
  .stage { --least-stage-height: 544px; min-height: var(--least-stage-height) }
}

@media (min-width: 901px) and (max-height: 720px) { /* very short */
  .night { --edge: 0.6rem; --spacing-down: 0.5rem }
}

/* In a short window, the notes spread out and the cards shrink, to keep the button in view. */
@media (min-width: 901px) and (max-height: 840px) { /* short */
  .exit-poll h2 { font-size: min(4.5vw, 7vh) }
  .exit-poll p { max-width: none; margin-top: 0.5rem }
  .fan { font-size: min(1.4vw, 1.6vh) }
}

/* In a smaller window the cards may scroll, beneath the verdict and the button. */
@media (width < 64em), (height < 40.625em) { /* scrolling count */
  footer {
    position: sticky;
    bottom: 0;
    z-index: 2;
    padding: 0.6rem;
    border-radius: 1rem;
    background: #141830e6;
  }
}

@media (max-width: 900px) { /* narrow */
  .night { grid-template-columns: minmax(0, 1fr); align-content: start; padding: 1rem 0.75rem }

  footer { text-align: center }
  footer p { flex-basis: 100%; min-height: 2.4em; font-size: 1.15rem }
}
