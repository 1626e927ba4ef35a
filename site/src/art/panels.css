.picture { display: block; width: 100%; background: var(--wall); }

.ray { fill: var(--white); opacity: 0.55; }
.stop-label { font: 700 12px var(--font-sans); fill: var(--ink); }

.noise {
  font: italic 900 36px var(--font-sans);
  text-anchor: middle;
  fill: var(--mustard);
  stroke: var(--ink);
  stroke-width: 6px;
  stroke-linejoin: round;
  paint-order: stroke;
}

.trend path { fill: none; stroke-width: 5; stroke-linecap: round; stroke-linejoin: round; }
.trend.better path { stroke: var(--good); }
.trend.worse path { stroke: var(--bad); }

.munch { animation: munch 0.4s ease-in-out 6 alternate; }
.landing { animation: land 0.6s 0.9s cubic-bezier(0.3, 1.5, 0.6, 1) backwards; }

@keyframes munch { to { transform: translate(-26px, -6px) rotate(-12deg); } }
@keyframes land { from { transform: translateY(-130px); } }
