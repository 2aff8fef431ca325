.deck { grid-area: deck; display: flex; align-items: center; gap: 1rem; padding: 0.5rem 0 0.9rem }
h2 { margin: 0; font-size: 1.1rem; font-weight: 700 }
p { margin: 0; font-size: 0.9rem }

.heap {
  display: grid;
  flex: none;
  width: calc(var(--card-width) * 1em);
  height: calc(var(--card-height) * 1em);
  margin-right: 0.8em;
  border: 2px dashed #22283f66;
  border-radius: 0.6em;
  font-size: 9px;
}

.heap > span {
  grid-area: 1 / 1;
  translate: calc(var(--layer) * 3px - 2px) calc(var(--layer) * -3px - 2px);
}

ul { display: flex; flex-wrap: wrap; gap: 0 0.8rem; margin: 0.2rem 0 0; padding: 0; list-style: none }

li {
  display: grid;
  grid-template-columns: auto 1.9rem;
  align-items: center;
  gap: 0.25rem;
  margin: 0;
  font-weight: 700;
}

.spent { opacity: 0.3; filter: grayscale(1) }

.babies { display: flex; align-items: center; gap: 0.2rem; white-space: nowrap }
.words { margin-right: 0.3rem }
.baby { width: 1.8rem; transition: opacity 0.4s, filter 0.4s }

@media (min-width: 901px) and (max-width: 50em) { /* full-width tray */
  .deck { justify-content: center }
}

@media (max-width: 900px) { /* narrow */
  .deck { order: 2; align-self: center }
}

@media (max-width: 40em) { /* tight bar */
  .words { position: absolute; clip-path: inset(50%) }
  .baby { width: 24px }
}
