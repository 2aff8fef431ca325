.gazette {
  grid-area: paper;
  align-self: start;
  max-height: calc(100% - 1rem);
  margin-top: 1rem;
  padding: 0.8em 1.1em 1em;
  overflow-y: auto;
  background: #fbf8ef;
  box-shadow: 3px 3px 0 #e5dfcd, 4px 4px 12px #22283f55;
  font: clamp(12.5px, min(1.95vh, 1.3vw), 17px) / 1.3 Georgia, "Liberation Serif", serif;
  animation: delivered 0.5s ease-out;
}

@keyframes delivered { from { translate: 0 -1.5em; rotate: -4deg; opacity: 0 } }

.paper-name {
  margin: 0;
  padding-bottom: 0.3em;
  border-bottom: 4px double var(--ink);
  font-size: 1.3em;
  font-weight: 700;
  font-variant: small-caps;
  letter-spacing: 0.06em;
  text-align: center;
}

h2 {
  margin: 0.4em 0 0.25em;
  font-size: 1.6em;
  font-weight: 700;
  line-height: 1.05;
  text-wrap: balance;
}

p { margin: 0 }
.footnote { margin-top: 0.45em; color: var(--rival); font-size: 0.88em; font-style: italic }
.photo { float: right; width: 4.2em; margin: 0.6em 0 0 0.4em }

h3 {
  display: flex;
  justify-content: space-between;
  align-items: baseline;
  margin: 0.75em 0 0.3em;
  padding-top: 0.4em;
  border-top: 1px solid var(--ink);
  font-size: 1em;
  font-weight: 700;
}

h3 small {
  font: italic 400 0.88em Georgia, "Liberation Serif", serif;
  color: var(--faint-ink);
  letter-spacing: 0;
}

.advice { display: grid; gap: 0.55em; margin: 0; padding: 0; list-style: none }
.advice li { margin: 0 }

.poll { --row-background: transparent; border: 0; border-radius: 0; background: none }

.poll :global(:is(th, td)) {
  height: auto;
  padding: 0.22em 0.25em;
  background: none;
  font-size: 0.93em;
}

.poll :global(th:last-child) { width: 4em; line-height: 1; white-space: normal }
.poll :global(th) { vertical-align: bottom }
.poll :global(td:nth-child(2)) { color: var(--you) }
.poll :global(td:nth-child(3)) { color: var(--rival) }

.rise {
  padding: 0.1em 0.35em;
  margin-right: -0.2em;
  border-radius: 0.3em;
  background: var(--rival);
  color: #fff;
}

.wobble { color: var(--faint-ink) }

.lean-ahead { --lean: var(--you) }
.lean-unsure { --lean: #cfc8b4 }
.lean-behind { --lean: var(--rival) }

.forecast { position: relative; display: flex; height: 1em }
.forecast i { background: var(--lean); transition: flex-grow 0.4s }

/* With an odd number of seats, whoever passes the middle has a majority. */
.forecast::after {
  content: "";
  position: absolute;
  inset: -3px auto -3px 50%;
  border-left: 2px solid var(--ink);
}

.forecast-key {
  display: flex;
  justify-content: space-between;
  margin: 0.35em 0 0;
  padding: 0;
  list-style: none;
}

.forecast-key li {
  margin: 0;
  padding-left: 0.35em;
  border-left: 0.5em solid var(--lean);
  line-height: 1;
}

.hint { display: none }

@media (max-width: 900px) { /* narrow */
  .hint {
    position: absolute;
    right: 0.6rem;
    bottom: 0;
    display: grid;
    gap: 0;
    padding: 0.35rem 0.7rem;
    border-radius: 0;
    background: #fbf8ef;
    box-shadow: 2px 2px 0 #e5dfcd, 3px 3px 8px #22283f55;
    color: var(--ink);
    font: min(0.85rem, 4.3vw) / 1.2 Georgia, "Liberation Serif", serif;
    text-align: center;
    rotate: -3deg;
    cursor: pointer;
  }

  .hint b { border-bottom: 3px double; font-variant: small-caps; letter-spacing: 0.04em }

  .gazette {
    order: 1;
    align-self: center;
    width: min(100% - 1.5rem, 32rem);
    max-height: none;
    margin-bottom: 1.5rem;
    font-size: 1rem;
  }
}
