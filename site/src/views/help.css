h2 { margin: 0 0 -10px; font-size: 1.1rem; letter-spacing: 0; }
p { margin: 0; color: var(--faint); }
