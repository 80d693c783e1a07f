section { display: grid; gap: 8px; }

header, label { display: flex; align-items: center; justify-content: space-between; gap: 8px; white-space: nowrap; }
label { color: var(--blue); }
select { width: 68px; }
p { margin: 0; }
.reach { line-height: 1.1; } /* If it wraps, it's still no taller than the list beside it. */

/* The table of reeds is under this, and mustn't move between one click and the next. There are 18
   to 24 notes, which make three rows of eight, and three lines are kept for what has changed. */
ul { display: grid; grid-template-columns: repeat(8, minmax(0, 1fr)); gap: 4px; margin: 0; padding: 0; list-style: none; }

.tile {
  display: grid;
  margin: 0;
  padding-block: 3px;
  border: 1px solid color-mix(in srgb, var(--breath, var(--line)) 55%, var(--night));
  border-radius: 6px;
  background: color-mix(in srgb, var(--breath) 22%, var(--night));
  color: var(--breath);
  font-size: 0.8rem;
  line-height: 1.15;
  text-align: center;
}

.tile small { color: inherit; font-size: 0.7rem; }
.tile.bend { border-style: dashed; border-radius: 13px; background: none; }
.tile.missing { border-color: transparent; background: none; color: var(--loss); }
.tile.missing b { font-weight: 400; text-decoration: line-through; }
.tile.gained { outline: 2px solid var(--blue); }
.tile.sounding { background: var(--breath); color: var(--night); }

.changes { min-height: 3lh; color: var(--faint); font-size: 0.8rem; }
.gain { color: var(--blue); }
.loss { color: var(--loss); }

/* In one column the chart is above this, and its spare height is kept here. Under the chart, it
   would move the panels' tabs as Retune was pressed. */
@media (max-width: 980px) {
  section { padding-bottom: var(--spare-height); }
}
