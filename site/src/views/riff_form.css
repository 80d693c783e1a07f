form { display: grid; grid-template-columns: minmax(0, 1fr); gap: 12px; max-width: none; }

input, textarea { background: var(--panel); }
textarea { min-height: 5lh; max-height: 12lh; word-spacing: 0.3em; }

p { margin: -6px 0 0; }
.tuning { color: var(--faint); }
[role="alert"] { color: var(--loss); overflow-wrap: anywhere; }

dl { display: grid; grid-template-columns: auto 1fr; gap: 2px 14px; margin: 0; color: var(--faint); font-size: 0.8rem; }
dt { color: var(--ink); word-spacing: 0.4em; }
dt, dd { margin: 0; font-size: inherit; }
