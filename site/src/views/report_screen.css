.report {
  width: min(100% - 1.5rem, 72rem);
  margin: 1.25rem auto;
  padding: 1rem clamp(0.75rem, 3vw, 2.25rem) 2.5rem;
  background: #fbf8ef;
  box-shadow: 4px 4px 0 #e5dfcd, 5px 5px 16px #22283f55;
  font: 1.05rem / 1.35 Georgia, "Liberation Serif", serif;
  animation: delivered 0.6s ease-out;
}

@keyframes delivered { from { translate: 0 3rem; opacity: 0 } }

.paper-name, h3 {
  display: flex;
  flex-wrap: wrap;
  justify-content: space-between;
  align-items: baseline;
  gap: 0 1rem;
}

.paper-name {
  margin: 0;
  border-bottom: 4px double var(--ink);
  font-size: 1.6rem;
  font-weight: 700;
  font-variant: small-caps;
  letter-spacing: 0.06em;
}

h3 {
  margin: 2rem 0 0.5rem;
  padding-top: 0.5rem;
  border-top: 2px solid var(--ink);
  font-size: 1.4rem;
}

small {
  color: var(--faint-ink);
  font: italic 400 1rem Georgia, "Liberation Serif", serif;
  letter-spacing: 0;
}

.headline {
  margin: 1.1rem 0 1.4rem;
  outline: none;
  font-size: clamp(2rem, 4.8vw, 3.9rem);
  line-height: 1;
  text-align: center;
  text-wrap: balance;
}

.report > :global(.slip) { margin-top: 1.5rem }
.victory { color: var(--you) }

.front-page {
  display: grid;
  grid-template-columns: 1fr 1.15fr 1.35fr;
  align-items: center;
  gap: 1.25rem 2rem;
}

.story { display: grid; gap: 0.7rem }
.story p { margin: 0 }

.quote {
  display: grid;
  grid-template-columns: 4.5rem 1fr;
  align-items: center;
  gap: 0.8rem;
  margin: 0;
}

blockquote {
  margin: 0;
  padding: 0;
  border: 0;
  color: var(--rival);
  font-size: 1.1rem;
  font-style: italic;
  line-height: 1.25;
}

.again {
  display: flex;
  flex-wrap: wrap;
  justify-content: center;
  align-items: center;
  gap: 0.75rem;
  margin-top: 1.5rem;
  font-family: var(--font-sans);
}

@media (max-width: 900px) { /* narrow */
  .front-page { grid-template-columns: minmax(0, 26rem); justify-content: center }
}
