dialog.gazette { width: min(60rem, 100vw - 1.5rem); text-align: center; }

p { margin: 0 auto; }

.masthead {
  max-width: none;
  padding-bottom: 0.4rem;
  border-bottom: 5px double var(--ink);
  font: italic 700 1.7rem var(--font-heading);
  outline: none;
}

.edition { margin-top: 0.3rem; font: italic 1rem var(--font-heading); }
h2 { margin: 0.9rem 0 0.4rem; font: 900 clamp(1.7rem, 4.2vw, 2.7rem) / 1.05 var(--font-heading); }
.summary { max-width: 38rem; font: 1.15rem/1.35 var(--font-heading); }
.order { margin-top: 0.3rem; font: 700 1.15rem/1.35 var(--font-heading); }
.leftovers { margin-top: 0.3rem; font: italic 1.15rem/1.35 var(--font-heading); }

ul {
  display: flex;
  flex-wrap: wrap;
  justify-content: center;
  gap: 0.7rem;
  margin: 1.1rem 0;
  padding: 0;
  list-style: none;
}

li { flex: 0 1 7.3rem; margin: 0; }
li svg { display: block; width: 100%; border: var(--line); background: var(--wall); }
h3 { margin: 0.3rem 0 0; font: 700 1.05rem var(--font-heading); }
li p { margin-top: 0.2rem; font: italic 0.9rem/1.2 var(--font-heading); }

.perfect .sitter { animation: cheer 0.45s ease-in-out infinite alternate; }
.perfect li:nth-child(even) .sitter { animation-direction: alternate-reverse; }

footer {
  display: flex;
  flex-wrap: wrap;
  justify-content: center;
  gap: 0.6rem;
  padding-top: 0.9rem;
  border-top: 2px solid var(--ink);
}

@keyframes cheer { from { transform: translateY(9px) rotate(-2deg); } to { transform: rotate(2deg); } }
