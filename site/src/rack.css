.rack {
  grid-area: rack;
  display: grid;
  grid-template: var(--portrait) 1fr auto / repeat(3, minmax(0, 1fr));
  column-gap: 0.4rem;
}

.rack-name {
  grid-area: 3 / 1 / 4 / -1;
  margin: 0;
  text-align: center;
  font: 700 1.05rem var(--font-heading);
}

.slice {
  grid-row: 1 / 3;
  display: grid;
  grid-template-rows: subgrid;
  justify-items: center;
  align-items: end;
  gap: 0;
  padding: 0;
  background: none;
  color: var(--ink);
  cursor: grab;
  touch-action: none;
}

.slice > svg {
  width: 100%;
  max-height: var(--portrait);
  overflow: visible;
  animation: pop-up 0.55s cubic-bezier(0.2, 1.6, 0.5, 1);
  transition: translate 0.2s, rotate 0.2s;
}

.slice[aria-pressed="true"] > svg { translate: 0 -8px; rotate: -4deg; }

.slice.lifted > svg { opacity: 0.25; }

.held {
  position: fixed;
  z-index: 10;
  width: 5.5rem;
  translate: -15% -25%;
  rotate: 10deg;
  pointer-events: none;
}

.tag {
  --tag-size: 0.78rem;
  --narrow-tag-size: 0.66rem;
  display: grid;
  align-self: start;
  margin-top: 0.4rem;
  padding: 0.15rem 0.45rem;
  border: 2px solid transparent;
  border-radius: 8px;
  font-size: var(--tag-size);
  font-weight: 700;
  line-height: 1.3;
}

.tag span { display: flex; align-items: center; gap: 0.25rem; }
.slice[aria-pressed="true"] .tag { background: var(--white); border-color: var(--ink); }

.slot {
  grid-row: 1;
  place-self: end center;
  width: 76%;
  height: 62%;
  border: 3px solid #b7ab99;
  border-bottom: 0;
  border-radius: 40% 40% 0 0;
}

@keyframes pop-up { from { transform: translateY(40px) scale(0.3); opacity: 0; } }

/* On a small screen the rack is a strip below the plates, and takes no room while it's empty. */
@media (width < 960px) {
  .rack { display: flex; justify-content: center; gap: 0.2rem; }
  .slot, .rack-name { display: none; }
  .slice { display: flex; align-items: center; width: auto; min-width: 0; margin-top: 0.4rem; }
  .slice > svg { flex: none; width: 2.6rem; }
  .slice[aria-pressed="true"] > svg { translate: none; }
  .tag { align-self: center; margin: 0; padding: 0.1rem 0.2rem; font-size: var(--narrow-tag-size); }
  .tag span { gap: 0.1rem; }
}

/* On a phone that's on its side it's at the end of the counter, which a slice makes no taller. */
@media (width < 960px) and (height <= 520px) and (orientation: landscape) {
  .slice { flex: 0 1 33%; flex-direction: column; justify-content: start; gap: 0.4rem; margin: 0; }
  .slice > svg { height: var(--portrait); }
}
