.surface, .pad { touch-action: none; user-select: none; -webkit-user-select: none; }

.surface { container: surface / inline-size; margin-inline: var(--overhang); outline: none; cursor: pointer; }

.pads { display: grid; grid-template-columns: repeat(5, 1fr); gap: 8px; margin-top: 20px; }

.pad {
  display: flex;
  align-items: center;
  justify-content: center;
  gap: 12px;
  height: 54px;
  border: 1px solid var(--line);
  border-radius: 10px;
  background: var(--panel);
  color: var(--breath, var(--ink));
  text-align: start;
}

.pad span { display: grid; line-height: 1.2; }
.pad small { color: var(--faint); font-size: calc(0.75 * var(--rem)); }

.pad kbd {
  display: grid;
  place-items: center;
  width: 30px;
  height: 30px;
  border: 1px solid currentColor;
  border-bottom-width: 3px;
  border-radius: 6px;
  background: none;
  color: inherit;
  font: 700 min(0.95rem, 18px) var(--font-sans);
}

.pad[aria-pressed="true"] { background: var(--breath, var(--ink)); color: var(--night); }
.pad[aria-pressed="true"] small { color: inherit; }

@media (max-width: 75em) {
  .pad small { display: none; }
}

@media (max-width: 40em) {
  .pads { gap: 4px; }
  .pad { height: 64px; }
  .pad kbd { display: none; }
}
