.reeds { --button-height: 26px; margin: 0; padding: 0; border: 0; background: none; }
.reeds :global(:is(th, td)) { height: auto; padding: 2px 4px; border-color: var(--line); background: none; vertical-align: middle; }
.reeds :global(:is(th, td):not(:last-child)) { width: 1%; text-align: center; }
.reeds :global(td.wrap) { min-width: 0; overflow: visible; }

.stepper { display: inline-flex; align-items: center; color: var(--breath); vertical-align: middle; }
.stepper b { width: 38px; border-radius: 4px; font-weight: 400; text-align: center; }
.stepper b.retuned { background: var(--breath); color: var(--night); font-weight: 700; }

.stepper button { display: grid; place-items: center; width: 26px; height: var(--button-height); border-radius: 6px; color: var(--faint); }
.stepper button:hover:enabled { background: var(--line); color: var(--ink); }
.stepper button:disabled { opacity: 0.25; }

/* There's room for the longest list of bends, since a row that grew would move those under it. */
.room { display: flex; align-items: center; height: var(--button-height); font-size: 0.8rem; line-height: 1; }
.bends { color: var(--faint); }

@media (pointer: coarse) {
  .reeds { --button-height: 38px; }
  .stepper button { width: 32px; }
}

@media (max-width: 359px) {
  .reeds :global(:is(th, td)) { padding-inline: 1px; }
  .room { height: 4lh; }
  label small { min-height: 2lh; }
}
