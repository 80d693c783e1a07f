.reeds { margin: 0; padding: 0; border: 0; background: none; }
.reeds :global(:is(th, td)) { height: auto; padding: 2px 4px; border-color: var(--line); background: none; vertical-align: baseline; }
.reeds :global(:is(th, td):not(:last-child)) { width: 1%; text-align: center; }
.reeds :global(td.wrap) { min-width: 0; }

.stepper { display: inline-flex; align-items: center; color: var(--breath); vertical-align: middle; }
.stepper b { width: 38px; border-radius: 4px; font-weight: 400; text-align: center; }
.stepper b.retuned { background: var(--breath); color: var(--night); font-weight: 700; }

.stepper button { display: grid; place-items: center; width: 26px; height: 26px; border-radius: 6px; color: var(--faint); }
.stepper button:hover:enabled { background: var(--line); color: var(--ink); }
.stepper button:disabled { opacity: 0.25; }

.bends { color: var(--faint); font-size: 0.8rem; }

@media (pointer: coarse) {
  .stepper button { width: 32px; height: 38px; }
}
