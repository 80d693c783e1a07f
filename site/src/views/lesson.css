p { margin: 0; }
ol { margin: 0; padding: 0; list-style: none; }

.clock { color: var(--faint); }
.clock strong { color: var(--ink); font: 700 1.1rem var(--font-heading); }

/* The lessons are drawn as the stations on a line. */
.line li { position: relative; display: flex; align-items: center; margin: 0 0 0 10px; border-left: 2px solid var(--line); }

.line li::before {
  content: "";
  position: absolute;
  left: -8px;
  width: 14px;
  height: 14px;
  border: 2px solid var(--faint);
  border-radius: 50%;
  background: var(--night);
}

.line .learned { border-color: var(--blow); }
.line .learned::before { border-color: var(--blow); background: var(--blow); }
.line button { flex: 1; margin-inline: 10px; padding: 6px 8px; border-radius: 6px; outline-offset: -2px; color: var(--faint); text-align: start; }
.line button:hover, .line [aria-current] { color: var(--ink); }
.line [aria-current] { font-weight: 700; }
.line small { color: var(--blow); }
