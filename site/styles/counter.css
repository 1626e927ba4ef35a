/* The diners sit behind the counter, which has their names and plates on it. */
:root {
  --name-size: 1.05rem;
  --least-name-size: calc(0.72 * var(--rem));
  --mood-size: 0.75rem;
  --least-mood-size: calc(0.6 * var(--rem));

  /* What's scrolled to stays this far above the bottom of the window, clear of the counter. */
  --clearance: 15rem;
}

.counter {
  --portrait: clamp(66px, 26vh - 104px, 150px);
  display: grid;
  grid-template: "seats rack" auto "plates rack" auto / minmax(0, 1fr) var(--card-width);
  column-gap: var(--card-gap);
  padding: 0.5rem var(--margin) 0.6rem;
  background:
    linear-gradient(var(--ink) 0 2.5px, #dba162 2.5px) 0 calc(var(--portrait) + 0.5rem) no-repeat;
}

.seats, .plates { display: grid; grid-template-columns: repeat(7, minmax(0, 1fr)); gap: 0; }
.seats { grid-area: seats; border: 0; box-shadow: none; overflow: visible; }

.seats [role="tab"] {
  display: block;
  height: auto;
  min-width: 0;
  margin: 0;
  padding: 0;
  border: 0;
  background: none;
  box-shadow: none;
  color: var(--ink);
}

.seats [role="tab"]::after { content: none; }

.seat {
  display: grid;
  grid-template-columns: minmax(0, 1fr);
  justify-items: center;
  line-height: 1.2;
}

.seat svg {
  width: min(100%, var(--portrait) * 1.25);
  height: var(--portrait);
  border: 2.5px solid transparent;
  border-bottom: 0;
  border-radius: 999px 999px 0 0;
}

.seat .diner { translate: 0 3px; transition: translate 0.2s; }
.seat:is(:hover, .hungry) .diner { translate: 0 -3px; }
[aria-selected="true"] .seat svg { background: var(--wall); border-color: var(--ink); }

.seat-name { margin-top: 0.4rem; font: 700 var(--name-size)/1.15 var(--font-heading); }

.seat.away .seat-name, .seat.away .mood { font-style: italic; font-weight: 400; }

.mood {
  padding: 0.05rem 0.5rem;
  border-radius: 1rem;
  font-size: var(--mood-size);
  font-weight: 700;
  white-space: nowrap;
}

.mood.delighted { background: var(--good); color: var(--white); }
.mood.torn { background: var(--butter); }
.mood.miserable { background: var(--bad); color: var(--white); }

.plates { grid-area: plates; justify-items: center; margin-top: 0.25rem; }

button.plate {
  justify-content: center;
  width: min(92%, 6.2rem);
  height: 2.3rem;
  padding: 0;
  border: 2px solid var(--ink);
  border-radius: 50%;
  background: var(--white);
  box-shadow: inset 0 0 0 4px var(--white), inset 0 0 0 5.5px var(--sky), 0 3px 0 #0003;
  color: transparent;
  font-weight: 700;
  text-align: center;
  transition: scale 0.15s, color 0.2s;
}

button.plate.away { opacity: 0.35; }
button.plate.ready { color: var(--bad); }
button.plate.ready:hover { scale: 1.1; }

@media (width < 960px) {
  .counter {
    --portrait: clamp(46px, 10vw, 84px);
    grid-template: "seats" auto "plates" auto "rack" auto / minmax(0, 1fr);
    padding-bottom: 0.4rem;
    background-color: var(--paper);
    box-shadow: 0 -4px 12px #38271f30;
  }

  .seat-name {
    margin-top: 0.2rem;
    font-size: clamp(var(--least-name-size), 2.4vw, 1rem);
    white-space: nowrap;
  }

  .seat .mood {
    padding-inline: 0.15rem;
    font-size: clamp(var(--least-mood-size), 2vw, var(--mood-size));
  }

  button.plate { height: 2rem; min-height: 0; font-size: var(--least-name-size); }
}

@media (width < 960px) and ((height > 520px) or (orientation: landscape)) {
  .counter { position: sticky; bottom: 0; z-index: 3; }

  /* Whatever is focused or scrolled to has to clear the notice above it and the counter below. */
  .scene :is(.part, [tabindex], button) { scroll-margin-block: 4.5rem var(--clearance); }
}

/* A phone that's on its side has little height to spare, so the rack goes beside the diners. */
@media (width < 960px) and (height <= 520px) and (orientation: landscape) {
  .counter {
    --portrait: 36px;
    grid-template: "seats rack" auto "plates rack" auto / minmax(0, 1fr) clamp(12rem, 27vw, 15rem);
    column-gap: 0.3rem;
    padding-block: 0.2rem 0.3rem;
    background-position-y: calc(var(--portrait) + 0.2rem);
  }

  .scene { --clearance: 8rem; }
  .seat-name { font-size: clamp(var(--least-name-size), 1.8vw, 0.9rem); }
  .seat .mood { font-size: clamp(var(--least-mood-size), 1.5vw, 0.7rem); }
  .plates { margin-top: 0.1rem; }
}
