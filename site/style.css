@import "stet/look";

@palette { color: #c8401b; gray: warm }

/* The page is printed like an old election poster, so it has one set of inks, day or night. */
:root {
  --ink: #22283f;
  --faint-ink: #5d6072;
  --paper: #fdf6e3;
  --gold: #f4c145;
  --sea: #8ccbcb;
  --shallows: #a9dbd6;
  --you: #c8401b;
  --rival: #5a44a8;
  --font-heading: Rockwell, "Roboto Slab", Georgia, "Liberation Serif", serif;
}

body { background: var(--sea); color: var(--ink) }
