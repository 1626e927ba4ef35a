@import "stet/look";
@import "./styles/paint.css";
@import "./styles/frame.css";
@import "./styles/counter.css";
@import "./styles/dialogs.css";
@import "./styles/large_text.css";

@palette { color: #c63d27; gray: warm }

:root {
  --radius: 10px;
  --font-heading: "Iowan Old Style", "Palatino Linotype", Palatino, Georgia, "Liberation Serif", serif;
  --font-sans: "Avenir Next", Avenir, "Trebuchet MS", "Liberation Sans", sans-serif;

  --ink: #38271f;
  --faint-ink: #6d584b;
  --paper: #fbf1dc;
  --white: #fffcf4;
  --tomato: #d9482f;
  --mustard: #f0b43c;
  --butter: #ffdf7e;
  --teal: #2c8580;
  --sky: #b4dfe8;
  --leaf: #7fb069;
  --rose: #f29aab;
  --plum: #8a5a9b;
  --gloom: #b9b0d0;
  --wood: #b9793f;
  --stone: #d8ccb8;
  --good: #23703f;
  --bad: #b3321e;
  --line: 2.5px solid var(--ink);
}

/* Each life has its own wallpaper. */
.life-town { --wall: #d3e4a8; }
.life-odile { --wall: #e9dcf0; }
.life-bram { --wall: #fde3bd; }
.life-tomas { --wall: #d7ecd9; }
.life-asha { --wall: #fcdcd6; }
.life-augustus { --wall: #e9e4c6; }
.life-nell { --wall: #d2e8f2; }

/* This is all that the page shows if WebAssembly is off. */
.needs-wasm {
  width: min(32rem, 100% - 2rem);
  margin: 20vh auto 0;
  padding: 1.25rem 1.5rem;
  border: var(--line);
  border-radius: 18px;
  background: var(--paper);
  color: var(--ink);
  font: 1.3rem/1.35 var(--font-heading);
  text-align: center;
}

@media (prefers-reduced-motion: reduce) {
  *, ::before, ::after { animation: none !important; transition: none !important; }
}
