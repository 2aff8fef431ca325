.title-screen {
  display: grid;
  grid-template-columns: minmax(0, 62rem);
  place-content: center;
  gap: clamp(1.5rem, 5vh, 3.5rem);
  min-height: 100dvh;
  padding: 1.5rem;
  overflow-x: clip;
  background: repeating-conic-gradient(at 75% 28%, var(--sea) 0 7.5deg, #99d3d1 0 15deg);
}

header { display: grid; grid-template-columns: auto 1fr; align-items: center; gap: 1rem }

h1 {
  margin: 0;
  font-size: clamp(min(2.8rem, 12.5vw), 6.6vw, 5.3rem);
  line-height: 0.95;
  white-space: nowrap;
}

h1 span { display: block; color: var(--you); text-shadow: 0.04em 0.04em 0 var(--paper) }
header p { max-width: 30rem; margin: 1.2rem 0 0; font-size: 1.2rem; line-height: 1.4 }

.fan { display: flex; justify-content: center; font-size: clamp(14px, 1.75vw, 22px) }

.fan > span {
  margin-inline: 0.15em;
  border-radius: 0.6em;
  box-shadow: 0 0.2em 0.6em #22283f55;
  animation: spread 0.7s ease-out;
}

.fan > :first-child { rotate: -8deg; translate: 0 0.5em }
.fan > :last-child { rotate: 8deg; translate: 0 0.5em }

@keyframes spread {
  from { margin-inline: calc(var(--card-width) * -0.5em); rotate: 0deg; translate: 0 0 }
}

form { display: grid; gap: 1.5rem; max-width: none }

fieldset {
  display: grid;
  grid-template-columns: repeat(3, 1fr);
  gap: 1rem;
  margin: 0;
  padding: 0;
  border: 0;
}

.invitation {
  justify-self: center;
  margin: 0;
  padding: 0.5rem 1rem;
  border-radius: 0.6rem;
  background: var(--ink);
  color: var(--paper);
}

legend { margin-bottom: 0.75rem; padding: 0; color: inherit; font: 700 1.35rem var(--font-heading) }

.choice {
  position: relative;
  display: grid;
  grid-template-columns: 5.5rem 1fr;
  align-items: center;
  align-content: center;
  gap: 0.8rem;
  margin: 0;
  padding: 0.9rem;
  border: 2px solid var(--ink);
  border-radius: 0.9rem;
  background: #fdf6e399;
  font-weight: 400;
  cursor: pointer;
  transition: background 0.15s, box-shadow 0.15s;
}

.choice input { position: absolute; top: 0.6rem; right: 0.6rem; margin: 0 }
.choice:hover, .choice:has(:checked) { background: var(--paper) }
.choice:has(:checked) { box-shadow: 0 0 0 5px var(--gold) }

.about { display: grid; gap: 0.15rem; font-size: 0.92rem; line-height: 1.25 }
.about b { font: 700 1.2rem var(--font-heading) }
.level { color: var(--rival); font-weight: 700 }

.owed { color: var(--hush); font-weight: 700 }
.level small { font-weight: 400; color: var(--ink) }

.buttons {
  display: flex;
  flex-wrap: wrap;
  justify-content: center;
  align-items: center;
  gap: 0.75rem 1rem;
}

.buttons .big { padding: 0.8rem 2rem; font-size: 1.3rem }

@media (max-width: 900px), (max-width: 42em) { /* stacked title */
  header, fieldset { grid-template-columns: 1fr; gap: 0.75rem }
  header { justify-items: center; text-align: center }
  header p { margin-top: 0.6rem; font-size: 1rem }
  .title-screen { gap: 1.25rem; padding-inline: 1rem }
  .fan { order: -1; margin-bottom: 1em }
  .choice { grid-template-columns: 3.8rem 1fr; padding: 0.5rem 0.8rem }
  legend { font-size: 1.15rem }
}
