.slip {
  max-width: 26rem;
  margin: 0;
  padding: 0.5rem 0.7rem;
  border-radius: 0.4rem;
  background: #ece6fb;
  color: var(--ink);
  font: 0.9rem / 1.3 var(--font-sans);
  text-align: start;
}

figcaption { margin: 0; color: inherit; font: inherit }
ul { columns: 2; column-gap: 1.5rem; margin: 0.3rem 0 0; padding: 0; list-style: none }
li { display: flex; justify-content: space-between; margin: 0 }
li b { color: #5a44a8 }
