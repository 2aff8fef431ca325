.playing-card {
  position: relative;
  display: grid;
  justify-items: center;
  width: calc(var(--card-width) * 1em);
  height: calc(var(--card-height) * 1em);
  border: max(0.13em, 1px) solid var(--ink);
  border-radius: 0.6em;
  color: var(--ink);
  line-height: 1.1;
  white-space: nowrap;
}

.face {
  align-content: end;
  gap: 0.1em;
  padding-bottom: 0.45em;
  background: linear-gradient(var(--tint) 70%, #fffaf0 0);
}

.strength { position: absolute; top: 0.15em; left: 0.3em; font: 700 1.3em / 1 var(--font-heading) }
.picture { width: 4.5em; margin-bottom: 0.6em }
.title { font: 700 0.92em / 1.1 var(--font-heading) }
.caption { font-size: 0.72em; font-style: italic; color: var(--faint-ink) }

.back {
  --color: #3c5a78;
  place-content: center;
  background: repeating-linear-gradient(45deg, #fff2 0 0.35em, #fff0 0 0.7em), var(--color);
  box-shadow: inset 0 0 0 0.3em var(--paper);
}

.back-you { --color: #c8401b }
.back-rival { --color: #5a44a8 }

.rosette {
  display: grid;
  place-items: center;
  width: 1.6em;
  height: 1.6em;
  border-radius: 50%;
  background: var(--paper);
  color: var(--color);
  font-size: 2em;
}
