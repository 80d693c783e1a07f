.reeds { --button-height: 26px; margin: 0; padding: 0; border: 0; background: none; }
.reeds :global(:is(th, td)) { height: auto; padding: 2px 4px; border-color: var(--line); background: none; vertical-align: middle; }
.reeds :global(:is(th, td):not(:last-child)) { width: 1%; text-align: center; }
.reeds :global(td.wrap) { min-width: 0; overflow: visible; }

.stepper { display: inline-flex; align-items: center; color: var(--breath); vertical-align: middle; }
.stepper b { width: max(38px, 2.1em); border-radius: 4px; font-weight: 400; text-align: center; }
.stepper b.retuned { background: var(--breath); color: var(--night); font-weight: 700; }

.stepper button { display: grid; place-items: center; width: 26px; height: var(--button-height); border-radius: 6px; color: var(--faint); line-height: 1; }
.stepper button:hover:enabled { background: var(--line); color: var(--ink); }
.stepper button:disabled { opacity: 0.25; }

/* There's room for the longest list of bends, since a row that grew would move those under it. */
.room { display: flex; align-items: center; height: var(--button-height); font-size: 0.8rem; line-height: 1; }
.bends { color: var(--faint); }

/* Likewise for the longest hint about a tuning. */
label small { height: 1lh; overflow-y: auto; }

@media (pointer: coarse) {
  .reeds { --button-height: 38px; }
  .stepper button { width: 32px; }
}

@container side (width < 21.5rem) {
  .reeds :global(:is(th, td)) { padding-inline: 1px; }
  .room { height: 4lh; }
  label small { height: 2lh; }
}

/* With larger text, a hole's bends go under its reeds. */
@container side (width < 19rem) {
  .reeds :global(tr) { display: grid; grid-template-columns: 1.25rem 1fr 1fr; padding-top: 2px; border-bottom: 1px solid var(--line); }
  .reeds :global(:is(th, td):nth-child(n)) { width: auto; padding: 0; border: 0; box-shadow: none; overflow: visible; align-content: center; }
  .reeds :global(:is(th, td):last-child) { grid-column: 2 / -1; padding: 4px 8px; }
  .room { height: 1lh; }
}

@container side (width < 14rem) {
  .room { height: 2lh; }
  label small { height: 3lh; }
}
