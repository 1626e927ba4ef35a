.map { display: block; flex: 1; width: 100%; min-height: 0; overflow: visible; }

text { text-anchor: middle; fill: var(--ink); }
.part-name { font: italic 15px var(--font-heading); }
.name-plate { fill: var(--white); opacity: 0.92; }

.stop-name {
  font: 700 15px var(--font-sans);
  stroke: var(--wall);
  stroke-width: 5px;
  stroke-linejoin: round;
  paint-order: stroke;
}

.runoff :global(.water) { stroke-dasharray: 1 13; stroke-linecap: round; }

.socket circle {
  fill: var(--white);
  stroke: var(--ink);
  stroke-width: 1.5;
  stroke-dasharray: 3.4 3.4;
}

.socket.inviting circle {
  fill: var(--butter);
  stroke-dasharray: none;
  stroke-width: 2.5;
  animation: beckon 0.8s infinite alternate;
}

.socket { cursor: pointer; outline: none; }
.socket:focus-visible circle { stroke: var(--tomato); stroke-width: 5; stroke-dasharray: none; }

.trouble { cursor: pointer; outline: none; }

.halo {
  fill: #fffcf470;
  stroke: var(--tomato);
  stroke-width: 2.5;
  stroke-dasharray: 2 8;
  stroke-linecap: round;
}

.topping { transition: scale 0.15s; }
.trouble:is(:hover, :focus-visible) .halo { fill: var(--butter); stroke-dasharray: none; }
.trouble:is(:hover, :focus-visible) .topping { scale: 1.12; }

.knife { opacity: 0; pointer-events: none; animation: scrape 0.7s ease-in-out; }

@keyframes beckon { to { scale: 1.3; } }

@keyframes scrape {
  0% { opacity: 1; transform: translate(70px, -24px) rotate(-30deg); }
  25% { transform: translate(0, -8px) rotate(-22deg); }
  45% { transform: translate(56px, -20px) rotate(-30deg); }
  70% { opacity: 1; transform: translate(-6px, -8px) rotate(-20deg); }
  100% { transform: translate(70px, 50px) rotate(-5deg); }
}

@media (width < 960px) {
  .map { flex: none; }
}
