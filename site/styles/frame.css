/* The café as a whole: the awning, the window and the counter below it. */

/* What's measured in --rem doesn't grow with larger text, since large_text.css holds it still. */
:root { --rem: 1rem; }

.cafe {
  display: grid;
  grid-template-rows: auto minmax(0, 1fr);
  height: 100dvh;
  min-height: 690px;
  background: var(--paper);
  color: var(--ink);
  --card-width: calc(20.5 * var(--rem));
  --card-gap: calc(0.9 * var(--rem));
  --margin: max(1.25 * var(--rem), (100vw - 1560px) / 2);
  --narrow-margin: calc(0.6 * var(--rem));
}

.cafe > main { display: grid; grid-template: minmax(0, 1fr) auto / minmax(0, 1fr); }

.awning {
  position: relative;
  display: flex;
  flex-wrap: wrap;
  align-items: center;
  gap: 0.2rem 1rem;
  margin-bottom: 26px;
  padding: 0.45rem var(--margin);
  background: var(--ink);
  color: var(--paper);
}

/* The striped, scalloped edge. */
.awning::after {
  content: "";
  position: absolute;
  inset: 100% 0 auto;
  height: 18px;
  background: repeating-linear-gradient(90deg, var(--tomato) 0 40px, var(--butter) 40px 80px);
  mask: radial-gradient(20px 14px at 50% 4px, #000 96%, transparent) 0 0 / 40px 18px,
    linear-gradient(#000 4px, transparent 4px);
}

.awning h1 { margin: 0; font-size: 1.9rem; color: inherit; white-space: nowrap; letter-spacing: 0; }
.awning h1 em { color: var(--mustard); font-weight: 400; }

.scene {
  display: grid;
  grid-template: minmax(0, 1fr) / minmax(0, 1fr) var(--card-width);
  gap: 0.9rem var(--card-gap);
  margin: 0;
  padding: 0 var(--margin);
}

.awning nav { display: flex; gap: 0.3rem; margin-left: auto; }
.awning .tool { border-color: transparent; background: none; color: inherit; white-space: nowrap; }
.awning .tool:hover:enabled { background: #fff2; }
.awning :focus-visible { outline-color: var(--butter); }

.awning .closing {
  border: 0;
  background: var(--mustard);
  color: var(--ink);
  font-weight: 700;
  white-space: nowrap;
}

.score {
  margin: 0.3rem 0 0;
  color: var(--butter);
  font: italic 1.1rem var(--font-heading);
  white-space: nowrap;
}

.today {
  display: flex;
  flex: 100%;
  align-items: center;
  gap: 0.3rem 0.8rem;
  scroll-margin-top: 0.5rem;
}

.today p { margin: 0; max-width: none; font-size: 0.95rem; line-height: 1.15; }
.today .weekday { font: 700 1.2rem/1.15 var(--font-heading); }
.today .ask { margin-left: auto; }

.verdict {
  margin-left: 0.2rem;
  padding: 0.05rem 0.5rem;
  border-radius: 1rem;
  background: var(--stone);
  color: var(--ink);
  font-size: 0.8rem;
  white-space: nowrap;
}

.verdict.met { background: var(--good); color: var(--white); }

.today button {
  flex: none;
  border: 1.5px solid var(--mustard);
  background: none;
  color: inherit;
  white-space: nowrap;
}

.today button:hover { background: #fff2; }

/* On a small screen the card goes under the map, and the page scrolls behind the counter. */
@media (width < 960px) {
  .cafe { height: auto; min-height: 100dvh; --margin: var(--narrow-margin); }

  .scene {
    grid-template: auto auto / minmax(0, 1fr);
    align-content: start;
    padding-bottom: 0.8rem;
  }

  .awning .tool { padding-inline: 0.55rem; }
  .awning .tool span { display: none; }
  .today button { min-height: 2rem; }
}

@media (width < 620px) {
  .awning { justify-content: space-between; gap: 0; }
  .awning h1 { font-size: 1.6rem; }
  .awning nav { width: 100%; }
  .awning .closing { margin-left: auto; }
  .score { font-size: 1rem; }
  .today { margin-top: 0.3rem; }
}

@media (width < 620px) and (orientation: portrait) {
  .today { flex-wrap: wrap; column-gap: 0.5rem; }
  .today p { flex: 100%; order: 1; font-size: 0.88rem; }
}
