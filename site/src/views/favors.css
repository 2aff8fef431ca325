.favors > :global(button) {
  display: grid;
  place-content: center;
  justify-items: center;
  gap: 0.15rem;
  height: 100%;
  padding: 0.2rem 0.35rem;
  border: 1px solid #ffffff55;
  border-radius: 0.6rem;
  color: var(--paper);
  font: 700 0.8rem / 1 var(--font-heading);
  cursor: pointer;
}

.favors > :global(button:is(:hover, [aria-expanded="true"])) { background: #fff2 }

.badges { display: flex; gap: 0.2rem; font-size: 0.75rem }
.badges > span { display: flex; border-radius: 50% }
.is-laid { outline: 2px dashed var(--paper); opacity: 0.6 }
.is-spent { opacity: 0.25; filter: grayscale(1) }

.favors :global(.floating-panel > *) {
  width: min(23rem, 100vw - 10px);
  max-width: none;
  padding: 0.75rem;
  overflow-y: auto;
  border: 2px solid var(--ink);
  background: var(--paper);
  color: var(--ink);
  font-size: 0.9rem;
  line-height: 1.25;
}

h2 { display: flex; justify-content: space-between; align-items: baseline; margin: 0; font-size: 1.15rem }
h2 small { color: var(--faint-ink); font-size: 0.85rem; font-style: italic; font-weight: 400 }
h3 { display: flex; align-items: center; gap: 0.4rem; margin: 0; font-size: 1rem }
p { margin: 0 }

.entry {
  display: grid;
  gap: 0.3rem;
  margin-top: 0.55rem;
  padding-top: 0.55rem;
  border-top: 1px solid #22283f33;
}

.why-not { color: var(--you); font-weight: 600 }
.choices { display: grid; grid-template-columns: repeat(3, 1fr); gap: 0.35rem }

.entry button {
  display: grid;
  justify-content: center;
  gap: 0;
  padding: 0.3rem 0.2rem;
  border: 1px solid var(--ink);
  border-radius: 0.4rem;
  background: var(--tint);
  color: var(--ink);
  font-size: 0.82rem;
  line-height: 1.25;
  text-align: center;
  cursor: pointer;
}

.entry button:is(:hover, .chosen) { box-shadow: 0 0 0 2px var(--ink) }
#favor-private_poll button { --tint: #ddd4f7; padding-block: 0.7rem }
.favors :global(.slip) { margin-top: 0.4rem }
