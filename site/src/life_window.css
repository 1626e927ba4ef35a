.window {
  display: flex;
  flex-direction: column;
  overflow: hidden;
  border: var(--line);
  border-radius: 18px;
  background: radial-gradient(#38271f12 1.5px, transparent 2px) 0 0 / 22px 22px, var(--wall);
}

.notice, .legend {
  position: relative;
  z-index: 1;
  margin: 0;
  max-width: none;
  background: var(--white);
}

.notice {
  padding: 0.45rem 1rem;
  border-bottom: var(--line);
  font: 1.1rem/1.25 var(--font-heading);
  text-align: center;
}

.notice.refusal { background: var(--bad); color: var(--white); }

.legend {
  display: flex;
  flex-wrap: wrap;
  justify-content: space-between;
  gap: 0.2rem 1rem;
  padding: 0.3rem 1rem;
  font-size: 0.8rem;
}

.legend span { display: inline-flex; align-items: center; gap: 0.2rem; white-space: nowrap; }
.legend > span { flex-wrap: wrap; gap: 0.1rem 0.6rem; }

.swatch {
  padding: 0 0.45rem 0 0.25rem;
  border-radius: 1rem;
  background: color-mix(in srgb, var(--flavor) 60%, white);
}

/* The card has this, unless it's out of sight below the map. */
.remark {
  display: none;
  position: relative;
  margin: 0.4rem auto 0;
  padding: 0 0.8rem;
  font: italic 1rem/1.2 var(--font-heading);
  text-align: center;
}

/* The notice stays in sight as the page scrolls, and keeps its height so that the map doesn't jump. */
@media (width < 960px) {
  .window { overflow: clip; }

  .notice {
    position: sticky;
    top: 0;
    z-index: 2;
    display: grid;
    place-content: center;
    min-height: 3.4rem;
    padding: 0.3rem 0.6rem;
    font-size: 1rem;
  }

  .remark { display: block; }
  .legend { padding-inline: 0.6rem; }
}
