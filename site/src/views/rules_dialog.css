.rules {
  width: min(46rem, 100vw - 1.5rem);
  max-width: none;
  background: var(--paper);
  color: var(--ink);
}

h2 { margin: 0; outline: none; font-size: 1.7rem }
p { margin: 0.4rem 0 0; color: inherit; font-size: 1rem }

.stunts {
  display: grid;
  grid-template-columns: repeat(auto-fit, minmax(12rem, 1fr));
  gap: 0.5rem;
  margin: 0.9rem 0;
  padding: 0;
  list-style: none;
}

.stunts li {
  display: grid;
  grid-template-columns: 2.6rem 1fr;
  align-items: center;
  gap: 0.6rem;
  margin: 0;
  padding: 0.4rem 0.6rem;
  border-radius: 0.6rem;
  background: var(--tint);
  font-size: 0.9rem;
  line-height: 1.25;
}

.stunts b { display: block; font: 700 1rem var(--font-heading) }

dl {
  display: grid;
  grid-template-columns: auto 1fr;
  gap: 0.5rem 1rem;
  margin: 0;
  font-size: 0.95rem;
  line-height: 1.35;
}

dt { color: var(--you); font: 700 1rem / 1.3 var(--font-heading) }
dd { margin: 0 }
.big { display: block; margin: 0.9rem 0 0 auto }

@media (max-width: 640px) { /* phone */
  dl { grid-template-columns: 1fr; gap: 0 }
  dd { margin-bottom: 0.6rem }
}
