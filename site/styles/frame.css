/* The café as a whole: the awning, the window and the counter below it. */
.cafe { min-height: 100dvh; display: grid; grid-template-rows: auto 1fr auto; background: var(--paper); color: var(--ink); }

.window { background: var(--wall); border: var(--line); border-radius: 18px; overflow: hidden; }
