dialog.calendar { width: min(50rem, 100vw - 1.5rem); }

header { display: flex; align-items: center; justify-content: space-between; }
h2 { margin: 0; font: 700 2rem var(--font-heading); }

ul { display: grid; gap: 0.4rem; margin: 0.5rem 0 0; padding: 0; list-style: none; }
li { display: grid; margin: 0; }

button.day-card {
  --stacked: "weekday" "story" "absences" "order" "record";
  display: grid;
  grid-template: "weekday story story record" "weekday absences order record" / 7rem 12rem 1fr auto;
  align-items: center;
  gap: 0.1rem 0.6rem;
  height: auto;
  padding: 0.5rem 0.8rem;
  border: 2px solid var(--ink);
  border-radius: 10px;
  background: var(--white);
  color: var(--ink);
  font-size: 0.85rem;
  font-weight: 400;
  line-height: 1.25;
  text-align: start;
  white-space: normal;
}

button.day-card:is(:hover, [aria-current]) { background: var(--butter); }

.about { display: contents; }
.weekday { grid-area: weekday; font: 700 1.25rem/1.15 var(--font-heading); }
.story { grid-area: story; font: italic 1.05rem/1.15 var(--font-heading); }
.absences { grid-area: absences; }
.order { grid-area: order; }
.record { grid-area: record; font-weight: 700; text-align: end; white-space: nowrap; }
.best, .no-best { margin-left: 0.3rem; }
.best { padding: 0.05rem 0.45rem; border-radius: 1rem; background: var(--good); color: var(--white); }
.no-best { color: var(--faint-ink); font-weight: 400; }

/* On a phone the whole week is in sight: in a column if it's upright, and two rows on its side.
   Larger text needs the narrow cards sooner. */
@media (width < max(620px, 38.75em)) or (height <= 520px) {
  h2 { font-size: 1.5rem; }

  button.day-card {
    grid-template: "weekday record" "story story" "absences absences" "order order" / 1fr auto;
    align-content: start;
    gap: 0.1rem 0.3rem;
    padding: 0.3rem 0.5rem;
    font-size: 0.78rem;
  }

  .weekday { font-size: 1.05rem; }
  .story { font-size: 0.92rem; }
}

@media (width >= 620px) and (height <= 520px) {
  dialog.calendar[open] { width: min(60rem, 100vw - 1.5rem); padding: 0.6rem 0.8rem; }
  ul { grid-template-columns: repeat(auto-fill, minmax(11.5rem, 1fr)); }
  button.day-card { grid-template: var(--stacked); }
  .record { text-align: start; }
}
