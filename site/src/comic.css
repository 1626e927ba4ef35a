dialog.comic { width: min(68rem, 100vw - 1.5rem); }

hgroup { display: block; margin: 0 0 1rem; text-align: center; outline: none; }

hgroup p {
  margin: 0;
  max-width: none;
  color: var(--faint-ink);
  font: italic 1.1rem var(--font-heading);
}

h2 { margin: 0; color: var(--bad); font: 700 2.3rem/1.1 var(--font-heading); }

.strip { display: grid; grid-template-columns: repeat(3, minmax(0, 1fr)); gap: 1rem; }

figure {
  position: relative;
  display: grid;
  grid-template-rows: auto 1fr;
  margin: 0;
  overflow: hidden;
  border: 3px solid var(--ink);
  border-radius: 6px;
  background: var(--white);
  box-shadow: 4px 4px 0 #38271f30;
  animation: deal 0.45s ease-out backwards;
}

figure:nth-child(1) { rotate: -0.7deg; }
figure:nth-child(2) { animation-delay: 0.7s; }
figure:nth-child(3) { rotate: 0.7deg; animation-delay: 1.6s; }

figcaption {
  margin: 0;
  padding: 0.6rem 0.8rem 0.75rem;
  border-top: 3px solid var(--ink);
  color: var(--ink);
  font: 1.05rem/1.3 var(--font-heading);
}

/* A speech balloon, with its tail toward the diner. */
q {
  position: absolute;
  top: 0.4rem;
  left: 50%;
  translate: -50%;
  width: max-content;
  max-width: 94%;
  padding: 0.25rem 0.75rem;
  border: 2px solid var(--ink);
  border-radius: 1rem;
  background: var(--white);
  font: 700 0.85rem/1.2 var(--font-sans);
  text-align: center;
  quotes: none;
}

q::after {
  content: "";
  position: absolute;
  top: calc(100% - 4px);
  left: 30%;
  width: 10px;
  height: 10px;
  border: solid var(--ink);
  border-width: 0 2px 2px 0;
  background: var(--white);
  rotate: 45deg;
}

footer {
  display: flex;
  flex-wrap: wrap;
  align-items: center;
  justify-content: flex-end;
  gap: 0.75rem 1.5rem;
  margin-top: 1.1rem;
}

footer > div { flex: 1 1 18rem; display: grid; gap: 0.4rem; animation: deal 0.45s 2s backwards; }

.changes { display: flex; flex-wrap: wrap; gap: 0.4rem; margin: 0; padding: 0; list-style: none; }

.changes li {
  margin: 0;
  padding: 0.15rem 0.7rem;
  border-radius: 1rem;
  background: var(--faint-ink);
  color: var(--white);
  font-weight: 700;
}

.changes .better { background: var(--good); }
.changes .worse { background: var(--bad); }

@keyframes deal { from { opacity: 0; translate: 0 14px; } }

@media (width < 720px) {
  .strip { grid-template-columns: minmax(0, 24rem); justify-content: center; }
  h2 { font-size: 1.8rem; }
}
