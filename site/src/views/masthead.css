header { display: flex; flex-wrap: wrap; align-items: center; gap: 8px 2px; }

h1 { flex: auto; margin: 0; font-size: 1.4rem; font-style: italic; letter-spacing: 0; }

.alert { flex-basis: 100%; }

.switches { display: flex; flex-wrap: wrap; gap: 6px; }
.switch { border-color: var(--line); border-radius: 16px; background: none; color: var(--faint); }
.switch[aria-pressed="true"] { border-color: var(--faint); background: var(--line); color: var(--ink); }
