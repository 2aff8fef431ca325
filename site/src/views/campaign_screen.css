.campaign {
  display: grid;
  grid-template: "board paper" minmax(0, 1fr) "tray deck" auto / minmax(0, 1fr) clamp(272px, 24vw, 22rem);
  column-gap: 1.25rem;
  height: max(100dvh - var(--masthead), 520px);
  max-width: 1900px;
  margin-inline: auto;
  padding-inline: 1.25rem;
}

/* The map is as large as fits, both across and down. */
.board {
  grid-area: board;
  container-type: size;
  display: grid;
  place-items: center;
  margin: 0.75rem 0 1.75rem;
}

.board > :global(.map) { width: min(100cqw, 100cqh * 5 / 3) }

.week { margin: 0; font: 700 1.1rem var(--font-heading); white-space: nowrap }

@media (max-width: 40em) { /* tight bar */
  .week { font-size: 0.95rem }
}

/* With a large font, the tray needs the whole width, so the deck is a scroll away beneath it. */
@media (min-width: 901px) and (max-width: 50em) { /* full-width tray */
  .campaign {
    grid-template-areas: "board paper" "tray tray" "deck deck";
    grid-template-rows: minmax(0, 1fr) auto 7rem;
    height: calc(max(100dvh - var(--masthead), 520px) + 7rem);
  }
}

@media (max-width: 900px) { /* narrow */
  .campaign { display: flex; flex-direction: column; height: auto; padding: 0; overflow-x: clip }
  .board { position: relative; container-type: normal; margin: 0.5rem 0.25rem 2rem }

  /* The tray's height is measured, with a card raised out of it, and the map has room in the rest. */
  .board > :global(.map) {
    --tray-height: 12rem;
    --room: calc(100svh - var(--masthead) - var(--tray-height));
    width: 100%;
  }
}
