/* The pens and paints that every drawing shares. */
.ink {
  stroke: var(--ink);
  stroke-width: 2.5;
  stroke-linecap: round;
  stroke-linejoin: round;
  fill: none;
}

.fine { stroke-width: 1.6; }
.flat { stroke: none; }

.soot { fill: var(--ink); }
.white { fill: var(--white); }
.tomato { fill: var(--tomato); }
.mustard { fill: var(--mustard); }
.butter { fill: var(--butter); }
.teal { fill: var(--teal); }
.sky { fill: var(--sky); }
.leaf { fill: var(--leaf); }
.rose { fill: var(--rose); }
.plum { fill: var(--plum); }
.gloom { fill: var(--gloom); }
.wood { fill: var(--wood); }
.stone { fill: var(--stone); }

.money { --flavor: #58a868; --tint: #c8ecb4; }
.news { --flavor: #5a9bd8; --tint: #eaf5ff; }
.chores { --flavor: #eb9b2d; --tint: #ffe7a8; }
.affection { --flavor: #e8688a; --tint: #ffd0da; }
.crumb { fill: #f6d99c; }
.spread { fill: var(--flavor); }
.tinted { fill: var(--tint); }

.wanted { --blot: var(--butter); }
.dreaded { --blot: var(--gloom); }
.blot { fill: var(--blot, var(--wall)); }
.medallion-icon { color: var(--ink); stroke-width: 1.5; }

.sign {
  fill: none;
  stroke: var(--ink);
  stroke-width: 2.2;
  stroke-linecap: round;
  stroke-linejoin: round;
}

.inline-mark {
  display: inline-block;
  width: 1.25em;
  height: 1.25em;
  vertical-align: -0.27em;
  flex: none;
}

.bank { fill: none; stroke: var(--ink); }
.bed { fill: none; stroke: color-mix(in srgb, var(--flavor) 24%, var(--white)); }
.water { fill: none; stroke: var(--flavor); }

.traveler { transform: translate(var(--middle)); animation: travel linear infinite; }

@keyframes travel {
  from { transform: translate(var(--start)); }
  50% { transform: translate(var(--middle)); }
  to { transform: translate(var(--end)); }
}
