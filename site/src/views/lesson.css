article { display: grid; grid-template-columns: minmax(0, 1fr); gap: 12px; padding: 16px; border: 1px solid var(--line); border-radius: 12px; background: var(--panel); }

h2 { margin: 0; font-size: 1.3rem; letter-spacing: 0; overflow-wrap: anywhere; }
p { margin: 0; }
ol { margin: 0; padding: 0; list-style: none; }

/* A long riff scrolls. The padding leaves room for the outline of the step that's due. */
.riff {
  display: grid;
  grid-template-columns: repeat(auto-fill, minmax(48px, 1fr));
  gap: 6px;
  max-height: 13.5rem;
  margin: -4px;
  padding: 4px;
  overflow-y: auto;
}

.riff li {
  display: grid;
  margin: 0;
  padding-block: 5px;
  border: 1px solid color-mix(in srgb, var(--breath, var(--loss)) 55%, var(--night));
  border-radius: 6px;
  color: var(--breath, var(--loss));
  line-height: 1.2;
  text-align: center;
}

.riff small { color: inherit; font-size: 0.7rem; }
.riff .bend { border-style: dashed; border-radius: 14px; }
.riff .rest { --breath: var(--faint); }
.riff .played { background: var(--breath, var(--loss)); color: var(--night); }
.riff [aria-current] { outline: 2px solid #fff; outline-offset: 1px; }

.clock { color: var(--faint); }
.clock strong { color: var(--ink); font: 700 1.1rem var(--font-heading); }

/* The lessons are drawn as the stations on a line. */
.line li { position: relative; display: flex; align-items: center; margin: 0 0 0 10px; border-left: 2px solid var(--line); }

.line li::before {
  content: "";
  position: absolute;
  left: -8px;
  width: 14px;
  height: 14px;
  border: 2px solid var(--faint);
  border-radius: 50%;
  background: var(--night);
}

.line .learned { border-color: var(--blow); }
.line .learned::before { border-color: var(--blow); background: var(--blow); }
.line button { flex: 1; margin-inline: 10px; padding: 6px 8px; border-radius: 6px; outline-offset: -2px; color: var(--faint); text-align: start; }
.line button:hover, .line [aria-current] { color: var(--ink); }
.line [aria-current] { font-weight: 700; }
.line small { color: var(--blow); }

.prompt { display: flex; align-items: center; gap: 10px; line-height: 1.2; }
.prompt:has(button), .prompt button { flex: none; }
.prompt b { color: var(--breath, var(--loss)); }
