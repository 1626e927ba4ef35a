.life-card {
  display: flex;
  flex-direction: column;
  gap: 0.6rem;
  min-height: 0;
  overflow-y: auto;
  padding: 0.9rem 1.1rem;
  background: var(--white);
  border: var(--line);
  border-radius: 18px;
}

header { display: flex; align-items: start; justify-content: space-between; gap: 0.5rem; }
header button { flex: none; }
hgroup { display: block; }
h2 { margin: 0; font: 700 1.6rem/1.1 var(--font-heading); }
hgroup p, small { margin: 0; color: var(--faint-ink); font-size: 0.8rem; font-weight: 400; }
h3 { margin: 0; font: 700 0.85rem var(--font-sans); }

blockquote {
  margin: 0;
  padding: 0.55rem 0.8rem;
  border: 0;
  border-radius: 14px 14px 14px 2px;
  background: var(--wall);
  color: var(--ink);
  font: italic 1.05rem/1.25 var(--font-heading);
}

ul { display: grid; gap: 0.45rem; margin: 0; padding: 0; list-style: none; }

.gauge {
  --tone: var(--faint-ink);
  display: grid;
  grid-template-columns: auto 1fr auto;
  gap: 0.1rem 0.4rem;
  align-items: baseline;
  margin: 0;
}

.gauge.better { --tone: var(--good); }
.gauge.worse { --tone: var(--bad); }
.gauge b { color: var(--tone); font-variant-numeric: tabular-nums; }

.bar {
  grid-column: 1 / -1;
  position: relative;
  height: 7px;
  border-radius: 4px;
  background: #ece2cf;
}

.bar span {
  display: block;
  height: 100%;
  border-radius: 4px;
  background: var(--tone);
  transition: width 0.6s;
}

.bar::after {
  content: "";
  position: absolute;
  inset: -2px auto -2px 50%;
  border-left: 2px solid var(--ink);
}

/* The day's order is a mustard diamond on the bar, with its figure below. */
.flag {
  position: absolute;
  top: 50%;
  width: 11px;
  height: 11px;
  border: 2px solid var(--ink);
  background: var(--mustard);
  translate: -50% -50%;
  rotate: 45deg;
}

.order {
  grid-column: 1 / -1;
  justify-self: start;
  margin-top: 0.2rem;
  padding: 0 0.5rem;
  border-radius: 1rem;
  background: var(--mustard);
  font-size: 0.78rem;
  font-weight: 700;
}

@media (width < 960px) {
  blockquote { display: none; }
}

@media (width >= 960px) and (height < 760px) {
  .life-card { gap: 0.4rem; padding-block: 0.6rem; }
  h2 { font-size: 1.35rem; }
  blockquote { padding-block: 0.35rem; font-size: 0.98rem; }
  ul { gap: 0.2rem; }
}
