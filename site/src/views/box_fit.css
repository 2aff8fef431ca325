/* The cards in a ballot box shrink if they have to, so that the whole count fits a wide window.
   This sheet only does the sums. Each size that it adds up is named where it's used: the card's in
   style.css, the tally's in ballot_box.css, and the night's in night_screen.css. */
.tallies { display: contents }

@media (min-width: 901px) { /* wide */
  .tallies :global(ul) {
    /* These two don't follow what they allow for. The heading is about as high as the landmark
       beside the district's name, and the longest verdict takes three lines. */
    --heading-height: 3.5rem;
    --verdict-height: calc(3 * var(--verdict-line-height) * var(--verdict-size));

    /* The stage has a heading, two tallies and a verdict, with three gaps between them. The score
       and a tally's padding keep their size, and the cards get the rest. */
    --room-across: calc(
      100cqw - var(--score-width) - var(--score-gap) - 2 * var(--tally-padding-sides)
    );
    --room-down: calc(
      100dvh - var(--masthead) - 2 * var(--edge) - 3 * var(--spacing-down)
        - var(--heading-height) - var(--verdict-height)
        - 2 * (var(--tally-padding-top) + var(--tally-padding-bottom))
    );

    /* A card is sized by its font. These are the sizes at which one card, with its gap, would fill
       the room across and the room down. */
    --fills-across: calc(var(--room-across) / (var(--card-width) + var(--card-gap)));
    --fills-down: calc(var(--room-down) / (var(--slot-height) + var(--card-gap)));

    /* More rows are shorter rows, so one of these is the best. box_fit.stet gives their lengths. */
    --largest-that-fits: max(
      min(var(--fills-across) / var(--across-2-rows), var(--fills-down) / 2),
      min(var(--fills-across) / var(--across-3-rows), var(--fills-down) / 3),
      min(var(--fills-across) / var(--across-4-rows), var(--fills-down) / 4),
      min(var(--fills-across) / var(--across-5-rows), var(--fills-down) / 5)
    );

    /* Cards never grow past the tally's own size, and would rather scroll than be unreadable. */
    --smallest-readable: 0.55rem;
    font-size: min(1em, max(var(--largest-that-fits), var(--smallest-readable)));
  }
}
