.map {
  position: relative;
  container-type: inline-size;
  width: 100%;
  aspect-ratio: 5 / 3;
}

.chart { position: absolute; inset: 0; width: 100%; overflow: visible; stroke-linejoin: round }
.shallows { fill: none; stroke: var(--shallows); stroke-width: 46 }
.beach { fill: none; stroke: #f6e7bd; stroke-width: 16 }
.land { stroke: var(--ink); stroke-width: 2; transition: fill 0.4s, filter 0.2s }

.land-nubbin { fill: #c4d69b }
.land-soggy { fill: #a9cba4 }
.land-gull { fill: #d9dfa0 }
.land-smug { fill: #b5cf9c }
.land-wallow { fill: #cfdb97 }
.land-crumpet { fill: #ead99b }
.land-grumble { fill: #e6cfa3 }
.won-you { fill: #ff9d73 }
.won-rival { fill: #b5a4f5 }

.sea-life { stroke: var(--ink); stroke-width: 2; stroke-linecap: round }
.ripples { fill: none; stroke: #fff; stroke-width: 3; opacity: 0.8 }
.sail { fill: #fffaf0 }
.hull { fill: #e2674a }
.whale { fill: #56799b }

/* Everything on a marker is sized in ems, so that it grows with the map. */
.marker {
  position: absolute;
  left: var(--x);
  top: var(--y);
  translate: -50% -50%;
  display: grid;
  justify-items: center;
  font-size: var(--marker-size, 1.6cqw);
  line-height: 1.15;
  pointer-events: none;
}

.marker :global(button) { pointer-events: auto }

.nameplate { display: flex; align-items: center; gap: 0.4em; white-space: nowrap }
.name { font: 700 1.04em / 1 var(--font-heading) }

.seats {
  display: grid;
  place-items: center;
  flex: none;
  width: 1.65em;
  height: 1.65em;
  border-radius: 50%;
  background: var(--ink);
  color: var(--paper);
}

/* On a phone, the island stands on its end. Swapping x and y keeps every border as it was. */
@media (max-width: 640px) { /* phone */
  /* It's squashed a little if that's what it takes to fit the room that it's given. */
  .upright { container-type: size; aspect-ratio: auto; height: clamp(136vw, var(--room), 163vw) }

  .upright .chart {
    width: 100cqh;
    height: 100cqw;
    max-width: none;
    transform: matrix(0, 1, 1, 0, 0, 0);
    transform-origin: 0 0;
  }

  .upright .sea-life { display: none }
  .upright .marker { --landmark-width: 6em; left: var(--y); top: var(--x); font-size: 3cqw }
}
