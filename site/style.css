@import "stet/look";

@palette { color: #c8401b; gray: warm }

/* The layouts

   A media query can't use a variable, so each sheet spells out its limits, with the layout's name
   beside them. test/layouts.py checks that they're the ones here. Several can apply at once.

   These limits are in pixels, since they make room for the map and the cards, which are sized by
   the window and not by the browser's font.

   wide: (min-width: 901px)
     The newspaper is beside the map, and the council is beside the ballot box, whose cards shrink
     to fit.
   narrow: (max-width: 900px)
     Each screen is one column that scrolls, and the tray sticks to the bottom.
   phone: (max-width: 640px)
     The island stands on its end, and the charts, the rules and the tallies close up.
   phone on its side: (max-width: 900px) and (max-height: 500px)
     The tray's buttons go beside the hand.
   barely wide: (min-width: 901px) and (max-width: 1200px)
     Election night has less space across.
   short: (min-width: 901px) and (max-height: 840px)
     The exit poll spreads out sideways.
   very short: (min-width: 901px) and (max-height: 720px)
     Election night has less space down.

   These are in ems, since they make room for words and buttons, which grow with the browser's font.
   An em is 16 pixels unless the player has changed it, and the pixels given are for that size.

   tight tray: (min-width: 901px) and (max-width: 75em)
     Up to 1200 pixels, the tray's three buttons take two rows.
   full-width tray: (min-width: 901px) and (max-width: 50em)
     The deck goes beneath the tray. 50em is only 800 pixels, so this never matches at the usual
     font size. It takes a font of over 18 pixels, and at 24 it runs from 901 to 1200.
   tight bar: (max-width: 40em)
     Up to 640 pixels, the top bar closes up, and the babies lose their words.
   cramped: (max-width: 22em)
     The top bar drops the game's name. That's 352 pixels, so on most phones it takes a large font.
   stacked title: (max-width: 900px), (max-width: 42em)
     The title screen is one column if the window is narrow, or if a large font makes it seem so.
   scrolling count: (width < 64em), (height < 40.625em)
     Below 1024 by 650 a ballot box may not fit, so its verdict and button stick to the bottom.
*/

/* The page is printed like an old election poster, so it has one set of inks, day or night. */
:root {
  --ink: #22283f;
  --faint-ink: #5d6072;
  --paper: #fdf6e3;
  --gold: #f4c145;
  --sea: #8ccbcb;
  --shallows: #a9dbd6;
  --you: #c8401b;
  --rival: #5a44a8;
  --hush: #14665f;
  --masthead: 3rem;
  --font-heading: Rockwell, "Roboto Slab", Georgia, "Liberation Serif", serif;

  /* A card's size, in ems of whatever it's drawn in. The deck, the title's fan and the ballot box
     follow these. What doesn't, and needs another look if they change, is:
     - the picture and the words on a card, in cards.css, and what's laid over it, in ballot_box.css;
     - the hand's font sizes in hand.css, which are chosen so that five cards fit the tray;
     - --tray-height in campaign_screen.css, and --least-stage-height in night_screen.css. */
  --card-width: 6.6;
  --card-height: 8.8;
}

h1, h2, h3 { font-family: var(--font-heading); font-weight: 700 }

.tint-handshake { --tint: #cfe6ee }
.tint-pie { --tint: #fde7a6 }
.tint-baby { --tint: #fbcfd6 }

.page { display: flow-root; min-height: 100dvh; background: var(--sea); color: var(--ink) }

.masthead {
  display: flex;
  flex-wrap: wrap;
  align-items: center;
  justify-content: end;
  column-gap: 1.25rem;
  min-height: var(--masthead);
  padding-inline: 1.25rem;
  background: var(--ink);
  color: var(--paper);
}

.masthead h1 { margin: 0 auto 0 0; font-size: 1.25rem; color: var(--gold); white-space: nowrap }

.masthead nav { display: flex; gap: 0.15rem; margin-right: -0.5rem }

.masthead button {
  display: grid;
  place-content: center;
  width: 2.4rem;
  height: 2.4rem;
  border-radius: 0.5rem;
  color: inherit;
  font-size: 1.2rem;
}

.masthead button:hover { background: #fff2 }

@media (max-width: 40em) { /* tight bar */
  .masthead { column-gap: 0.7rem; padding-inline: 0.75rem }
  .masthead h1 { flex: 1; max-width: 6.2rem; font-size: 0.9rem; line-height: 1; white-space: normal }
  .masthead button { width: 2.1rem }
}

/* On a phone with a large font, the game's name gives way to the week and the babies. */
@media (max-width: 22em) { /* cramped */
  .masthead:has(.week) { justify-content: space-between }
  .masthead:has(.week) h1 { position: absolute; clip-path: inset(50%) }
}

/* At the bottom, a toast would cover the button that moves the game on. */
.toasts { --toasts-inset: calc(var(--masthead) + 0.5rem) 1rem auto auto }

/* The one button that moves the game on. */
button.big {
  max-width: 100%;
  height: auto;
  padding: 0.65rem 1.3rem;
  border: 2px solid var(--ink);
  border-radius: 0.6rem;
  background: var(--gold);
  color: var(--ink);
  font: 700 1.1rem / 1.2 var(--font-heading);
  white-space: normal;
  cursor: pointer;
}

button.big:hover { background: #ffd76a }
button.big:disabled { background: #484e68; color: #b9bccb; opacity: 1; cursor: not-allowed }

/* The lesser buttons that stand beside it. */
.big ~ button { border: 2px solid var(--ink); background: var(--paper); color: var(--ink) }
.big ~ button:hover { background: #fff }

@media (prefers-reduced-motion: reduce) {
  *, ::before, ::after { animation: none !important; transition: none !important }
}
