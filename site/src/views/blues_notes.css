section { display: grid; grid-template-columns: minmax(0, 1fr); gap: 8px; }

header, label { display: flex; align-items: center; justify-content: space-between; gap: 8px; white-space: nowrap; }
label { flex: none; color: var(--blue); }
select { width: 4.25rem; }
p { margin: 0; }

/* The table of reeds is under this, and mustn't move between one click and the next. There are 18
   to 24 notes, so rows are kept for 24. Words that change have lines kept for the longest. */
.reach { height: 2lh; align-content: center; line-height: 1.1; }
ul { display: grid; grid-template: repeat(3, 1fr) / repeat(8, minmax(0, 1fr)); gap: 4px; margin: 0; padding: 0; list-style: none; }

.tile {
  display: grid;
  margin: 0;
  padding-block: 3px;
  border: 1px solid color-mix(in srgb, var(--breath, var(--line)) 55%, var(--night));
  border-radius: 6px;
  background: color-mix(in srgb, var(--breath) 22%, var(--night));
  color: var(--breath);
  font-size: 0.8rem;
  line-height: 1.15;
  text-align: center;
  white-space: nowrap;
}

.tile small { color: inherit; font-size: 0.7rem; }
.tile.bend { border-style: dashed; border-radius: 13px; background: none; }
.tile.missing { border-color: transparent; background: none; color: var(--loss); }
.tile.missing b { font-weight: 400; text-decoration: line-through; }
.tile.gained { outline: 2px solid var(--blue); }
.tile.sounding { background: var(--breath); color: var(--night); }

.changes { height: 3lh; overflow-y: auto; color: var(--faint); font-size: 0.8rem; }
.gain { color: var(--blue); }
.loss { color: var(--loss); }

/* With larger text, less fits on a line. */
@container side (width < 19rem) {
  ul { grid-template: repeat(4, 1fr) / repeat(6, minmax(0, 1fr)); }
  .changes { height: 4lh; }
}

@container side (width < 16rem) {
  header { flex-direction: column; align-items: start; }
  .reach strong { display: block; }
}

@container side (width < 14rem) {
  ul { grid-template: repeat(6, 1fr) / repeat(4, minmax(0, 1fr)); }
  .changes { height: 6lh; }
}

/* In one column the chart is above this, and its spare height is kept here. Under the chart, it
   would move the panels' tabs as Retune was pressed. */
@media (max-width: 980px) {
  section { padding-bottom: var(--spare-height); }
}
