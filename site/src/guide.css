dialog.guide { width: min(44rem, 100vw - 1.5rem); font-size: 0.98rem; line-height: 1.4; }

h2 { margin: 0; font: 700 2rem var(--font-heading); outline: none; }
h3 { margin: 0.9rem 0 0; font: 700 1.3rem var(--font-heading); }
p, ol { margin: 0.6rem 0; max-width: none; }
ol li { margin: 0.2rem 0; }

ul {
  display: grid;
  grid-template-columns: repeat(auto-fit, minmax(min(11rem, 100%), 1fr));
  gap: 0.6rem;
  margin: 0.8rem 0;
  padding: 0;
  list-style: none;
}

ul li {
  margin: 0;
  padding: 0.7rem 0.7rem 0.2rem;
  border-radius: 12px;
  background: var(--white);
  font-size: 0.88rem;
  text-align: center;
}

li > svg { display: block; width: 5.2rem; margin: auto; }

footer { display: flex; justify-content: flex-end; }
