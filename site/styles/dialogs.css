/* Every dialog is a sheet of the café's paper. */
.cafe dialog {
  max-width: none;
  max-height: calc(100dvh - 1.5rem);
  padding: 1.25rem 1.5rem;
  border: 3px solid var(--ink);
  border-radius: 18px;
  background: var(--paper);
  color: var(--ink);
}

.cafe dialog::backdrop { background: #38271fb0; }

.footnote { margin: 0; max-width: none; color: var(--faint-ink); }

@media (width < 620px) {
  .cafe dialog { margin: auto; padding: 1rem; }
}
