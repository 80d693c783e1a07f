.chart { position: relative; display: grid; grid-template-columns: repeat(10, minmax(0, 1fr)); height: var(--drawn-height); padding-top: var(--drawn-top); }

/* It hangs in the gap under the chart, where no ladder can reach it. */
.legend { position: absolute; right: 4px; bottom: -16px; margin: 0; color: var(--faint); font-size: min(0.75rem, 16px); line-height: 16px; }
.legend::before { content: "● " / ""; color: var(--blue); }

.ladder { position: relative; border-radius: 0 0 10px 10px; }
.ladder.covered { background: linear-gradient(#ffffff00, #ffffff17 25%, #ffffff00); }

ol { display: grid; margin: 0; padding: 0 5%; list-style: none; }

/* A rung's height includes the gap round it. Its words grow with the browser's text only as far as
   they fit in it. */
.rung {
  --rung-gap: 3px;

  container-type: size;
  position: relative;
  display: flex;
  align-items: center;
  justify-content: space-between;
  height: calc(var(--drawn-height) - var(--rung-gap));
  margin: calc(var(--rung-gap) / 2) 0;
  padding-inline: 7px;
  border: 1px solid color-mix(in srgb, var(--breath) 55%, var(--night));
  border-radius: 6px;
  background: color-mix(in srgb, var(--breath) 22%, var(--night));
  color: var(--breath);
  font-size: 0.95rem;
  line-height: 1;
  white-space: nowrap;
}

.rung b { font-size: min(1em, 90cqh, 56cqw); }
.rung small { color: inherit; font-size: min(0.65rem, 90cqh); }
.rung sub { position: static; font-size: 0.65em; font-weight: 400; vertical-align: baseline; }

.rung.bend { border-style: dashed; border-radius: 16px; background: none; }
.rung.bend b { font-weight: 400; }

.rung.sounding { background: var(--breath); box-shadow: 0 0 16px var(--breath); color: var(--night); }

/* A pair of arrowheads, one on either side of the ladder. */
.needle { position: absolute; top: var(--drawn-top); inset-inline: -3px; transition: top 60ms; }

.needle::before, .needle::after {
  content: "";
  position: absolute;
  top: -6px;
  border: 6px solid transparent;
}

.needle::before { left: 0; border-left: 8px solid #fff; }
.needle::after { right: 0; border-right: 8px solid #fff; }

@container surface (max-width: 45rem) {
  .rung { justify-content: center; padding-inline: 0; font-size: 0.8rem; }
  .rung small { position: absolute; opacity: 0; }
}

.rung.blue::after {
  content: "";
  position: absolute;
  top: -3px;
  right: -2px;
  width: 10px;
  height: 10px;
  border: 1.5px solid var(--night);
  border-radius: 50%;
  background: var(--blue);
}

.rung.wanted::before { content: ""; position: absolute; inset: -1px; border-radius: inherit; outline: 2px solid #fff; outline-offset: 1px; }

@media (prefers-reduced-motion: no-preference) {
  .rung.wanted::before { animation: beckon 625ms ease-in-out infinite alternate; }
}

@keyframes beckon {
  to { opacity: 0.45; }
}
