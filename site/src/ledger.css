h3 {
  margin: auto 0 -0.35rem;
  padding-top: 0.5rem;
  border-top: 2px dotted #d8c8ac;
  font: 700 0.85rem var(--font-sans);
}

ul { margin: 0; padding: 0; list-style: none; }

li {
  display: flex;
  align-items: center;
  gap: 0.35rem;
  margin: 0;
  font-size: 0.82rem;
  line-height: 1.4;
}

small { margin-left: auto; color: var(--faint-ink); font-size: 0.8rem; text-align: right; }
.here small { color: var(--ink); font-weight: 700; }
