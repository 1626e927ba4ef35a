.picture { display: block; width: 100%; background: var(--wall); }

.ray { fill: var(--white); opacity: 0.55; }
.stop-label { font: 700 12px var(--font-sans); fill: var(--ink); }

.noise {
  font: italic 900 36px var(--font-sans);
  text-anchor: middle;
  fill: var(--mustard);
  stroke: var(--ink);
  stroke-width: 6px;
  stroke-linejoin: round;
  paint-order: stroke;
}

.munch { animation: munch 0.4s ease-in-out 6 alternate; }
.landing { animation: land 0.6s 0.9s cubic-bezier(0.3, 1.5, 0.6, 1) backwards; }
.drip { animation: drip 2.6s ease-in infinite; }

.orbit {
  transform: rotate(var(--turn)) translateX(88px) rotate(calc(-1 * var(--turn)));
  animation: orbit 9s linear infinite;
}

@keyframes munch { to { transform: translate(-26px, -6px) rotate(-12deg); } }
@keyframes land { from { transform: translateY(-130px); } }

@keyframes drip {
  from { transform: translateY(-50px) scale(0.3); opacity: 0; }
  25% { transform: translateY(-40px); opacity: 1; }
  85% { opacity: 1; }
  to { transform: translateY(60px); opacity: 0; }
}

@keyframes orbit {
  to {
    transform: rotate(calc(var(--turn) + 1turn)) translateX(88px) rotate(calc(-1turn - var(--turn)));
  }
}
