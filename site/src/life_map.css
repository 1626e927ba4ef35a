.map { display: block; width: 100%; height: 100%; }

text {
  text-anchor: middle;
  fill: var(--ink);
  stroke: var(--wall);
  stroke-width: 5px;
  stroke-linejoin: round;
  paint-order: stroke;
}

.stop-name { font: 700 15px var(--font-sans); }
.part-name { font: italic 17px var(--font-heading); }

.stop.wanted { --blot: var(--butter); }
.stop.dreaded { --blot: var(--gloom); }

.socket circle { fill: var(--white); stroke: var(--ink); stroke-width: 1.5; stroke-dasharray: 3.4 3.4; }
