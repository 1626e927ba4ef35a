.river-bank, .river, .ripples { fill: none; }
.river-bank { stroke: #8fb5a4; stroke-width: 36; }
.river { stroke: var(--sky); stroke-width: 30; }

.ripples {
  stroke: var(--white);
  stroke-width: 2;
  stroke-linecap: round;
  stroke-dasharray: 3 9 8 61;
}

.distant { opacity: 0.55; }
