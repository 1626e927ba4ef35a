dialog.scrapbook { width: min(66rem, 100vw - 1.5rem); }

header {
  display: flex;
  flex-wrap: wrap;
  align-items: baseline;
  gap: 0 1rem;
  margin-bottom: 0.6rem;
}

h2 { margin: 0; font: 700 2rem var(--font-heading); }

header p {
  flex: 1;
  margin: 0;
  max-width: none;
  color: var(--faint-ink);
  font: italic 1.1rem var(--font-heading);
}

section { display: flex; align-items: center; gap: 0.8rem; margin: 0.45rem 0 0; }

section > svg {
  flex: none;
  width: 3.6rem;
  border-radius: 2rem 2rem 6px 6px;
  background: var(--wall);
}

ul {
  flex: 1;
  display: grid;
  grid-template-columns: repeat(auto-fill, minmax(min(7.6rem, 100%), 1fr));
  gap: 0.4rem;
  margin: 0;
  padding: 0;
  list-style: none;
}

li { display: grid; margin: 0; }

.entry {
  display: flex;
  align-items: center;
  justify-content: center;
  gap: 0.2rem;
  min-height: 3.5rem;
  padding: 0.3rem 0.4rem;
  border: 2px solid var(--ink);
  border-radius: 4px;
  background: var(--wall);
  font: 700 1rem/1.1 var(--font-heading);
  text-align: center;
}

button.entry { box-shadow: 2px 2px 0 #38271f40; rotate: -1.5deg; }
li:nth-child(even) button.entry { rotate: 1.5deg; }
li button.entry:hover { background: var(--butter); }

.gap {
  flex-direction: column;
  gap: 0;
  border: 2px dashed #cdbc9f;
  background: none;
  color: var(--faint-ink);
  font: italic 0.85rem/1.1 var(--font-heading);
}

@media (width < 620px) {
  header { justify-content: space-between; }
  header p { flex: 100%; order: 1; }
  section { align-items: start; margin-top: 1rem; }
}
