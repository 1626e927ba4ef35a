/* Text that's larger than 16 pixels takes no room from the map, and the page scrolls instead.
   A query can't ask for the browser's font size. So this asks for a width that no window has while
   1em is 16 pixels, and that every window has once it's more. */
@media (width >= max(0px, (16.1px - 1em) * 1000000)) {
  :root { --rem: 16px; }
  .cafe { grid-template-columns: minmax(0, 1fr); height: auto; min-height: 100dvh; }

  /* The margins, the card and the gap are no wider than at 16, and a scrollbar only takes room
     from the margins. So the map is as wide as ever, and it's as high as that width calls for.
     Sizes are rounded down to half a pixel, which errs on the side of more room. */
  .scene { justify-self: center; width: calc(100vw - 2 * var(--margin)); padding-inline: 0; }
  .window .map { flex: 1 0 auto; }

  .awning nav, .today { flex-wrap: wrap; }

  /* Seven seats share a row, so their words only grow as far as there's room. */
  .seat, .plates { container-type: inline-size; --least: round(down, var(--least-name-size), 0.5px); }
  .seat .seat-name { font-size: clamp(var(--least), 23cqi, var(--name-size)); }
  .seat .mood { font-size: clamp(var(--least-mood-size), 18cqi, var(--mood-size)); }
  .plates button.plate { font-size: clamp(var(--least), 3.5cqi, 1em); }

  @media (width >= 960px) {
    .scene, .counter { column-gap: round(down, var(--card-gap), 0.5px); }
    .rack .tag { font-size: min(var(--tag-size), 15px); }

    /* The card scrolls by itself, so that it doesn't push the counter away from the map.
       It has less padding, to leave its words more room. */
    .scene .life-card { contain: size; padding-inline: 14px; }
  }

  @media (width < 960px) {
    .cafe { --margin: round(down, var(--narrow-margin), 0.5px); }
    .window .notice { scroll-margin-bottom: var(--clearance); }
  }

  /* Three slices only fit in a row if each is above its tag. */
  @media (width < 25em) {
    .rack .slice { flex-direction: column; gap: 0.2rem; }
    .rack .tag { font-size: min(var(--narrow-tag-size), 4vw); }
  }

  /* There's no room for a day's par beside its name. */
  @media (width < 19em) {
    .calendar button.day-card { grid-template: var(--stacked); }
    .calendar .record { text-align: start; white-space: normal; }
  }

  /* Between them, a long notice and the counter would cover all of a low window. */
  @media (height < 26em) {
    .window .notice { position: relative; }
  }
}
