.map { display: block; flex: 1; width: 100%; min-height: 0; overflow: visible; }

text { text-anchor: middle; fill: var(--ink); }
.part-name { font: italic 15px var(--font-heading); }
.plate { fill: var(--white); opacity: 0.92; }

.stop-name {
  font: 700 15px var(--font-sans);
  stroke: var(--wall);
  stroke-width: 5px;
  stroke-linejoin: round;
  paint-order: stroke;
}

.runoff :global(.water) { stroke-dasharray: 1 13; stroke-linecap: round; }

.socket circle { fill: var(--white); stroke: var(--ink); stroke-width: 1.5; stroke-dasharray: 3.4 3.4; }
