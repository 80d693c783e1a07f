.harmonica { position: relative; isolation: isolate; }

.cover {
  position: relative;
  margin-inline: calc(-1 * var(--overhang) + 4px);
  border-radius: 26px 26px 0 0;
  background:
    linear-gradient(100deg, #0005, #0000 9%, #fff3 28%, #0000 42%, #0000 70%, #ffd9a033 84%, #0005),
    linear-gradient(#7d8699, #dfe4ec 22%, #aab2c2 58%, #e9ecf2 88%, #8b93a5);
  color: #262c3d;
}

.band {
  display: flex;
  align-items: center;
  height: var(--drawn-height);
  padding-inline: 22px;
  border-bottom: 1px dashed #262c3d2e;
  font-size: calc(0.7 * var(--rem));
  letter-spacing: 0.05em;
}

.band:first-child { border-radius: 26px 26px 0 0; }
.band.chosen { background: #fff5; font-weight: 700; }

.engraving {
  position: absolute;
  inset: 0;
  display: grid;
  place-items: center;
  color: #3a4258cc;
  font: italic 700 clamp(1.4 * var(--rem), 4vw, 2.2rem) var(--font-heading);
  letter-spacing: 0.04em;
  text-shadow: 0 1px 0 #fffc;
}

.comb {
  position: relative;
  display: grid;
  grid-template-columns: repeat(10, 1fr);
  place-items: center;
  height: var(--drawn-height);
}

/* The wood between its two brass reed plates, which runs on past the outer holes. */
.comb::before {
  content: "";
  position: absolute;
  inset: 0 calc(-1 * var(--overhang));
  z-index: -1;
  border-block: 5px solid #d0a24e;
  border-radius: 5px;
  background: linear-gradient(#5a2f18, #8a4c26 45%, #62331a);
  box-shadow: 0 10px 18px #0008;
}

.hole {
  display: grid;
  place-items: center;
  width: min(68%, 50px);
  height: 32px;
  border-radius: 5px;
  background: #140a06;
  box-shadow: inset 0 3px 5px #000, 0 1px 0 #ffffff26;
  color: #c9ab86;
  font-weight: 700;
}

.hole.covered { color: #fff; }

.hole[data-breath] {
  background: var(--breath);
  box-shadow: 0 0 18px var(--breath);
  color: var(--night);
}

.lips {
  position: absolute;
  top: -8px;
  bottom: -8px;
  transition: left 70ms, width 70ms;
}

.lips svg { display: block; width: 100%; height: 100%; overflow: visible; filter: drop-shadow(0 2px 3px #0008); }
.upper { fill: #b9525a; }
.lower { fill: #d06b6c; }

.hand {
  position: absolute;
  top: -26px;
  z-index: -2;
  width: min(220px, 34%);
  fill: var(--skin);
  stroke: var(--skin-shade);
  stroke-width: 2;
  transition: left 140ms, right 140ms, top 140ms;
}

.hand.left { left: 0; }
.hand.right { right: 0; scale: -1 1; }
.cupped .hand { top: -40px; }
.cupped .hand.left { left: calc(51% - min(220px, 34%)); }
.cupped .hand.right { right: calc(51% - min(220px, 34%)); }

/* Where the holes are narrow they're shorter too, so that the lips keep their shape. */
@container surface (max-width: 720px) {
  .hole { width: min(62%, 32px); height: 20px; font-size: calc(0.75 * var(--rem)); }
  .lips { top: 11px; bottom: 11px; }
  .lips svg { margin-inline: -5px; width: calc(100% + 10px); max-width: none; }
  .band { padding-inline: 12px; }
}
