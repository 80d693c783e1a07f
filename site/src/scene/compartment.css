.scene { display: block; width: 100%; height: 100%; }

.panel { fill: #0000001a; stroke: #ffd9a012; stroke-width: 2; }
.ceiling { fill: #191320; }
.wood { fill: #6b3d22; stroke: #2a170e; stroke-width: 1.5; }
.sheet { fill: #d9cdb8; }
.frame { fill: none; stroke: #a07a3c; stroke-width: 7; }
.glint { fill: #ffffff07; }
.curtain { fill: #6e2431; }

.brass, .strap, .ladder, .fold, .steam { fill: none; stroke-linecap: round; stroke-linejoin: round; }
.brass { stroke: #c0954a; stroke-width: 3; }
.strap { stroke: #2b1a12; stroke-width: 5; }
.ladder { stroke: #8a5630; stroke-width: 7; }
.fold { stroke: #46151f; stroke-width: 3; }
.steam { stroke: #ffffff55; stroke-width: 2; }

/* What hangs loose swings further than the car does, and a little after it. */
@media (prefers-reduced-motion: no-preference) {
  .car, .lamp { animation: sway 2.5s ease-in-out infinite alternate; }
  .car { --swing: 0.55deg; transform-origin: 450px 420px; }
  .lamp { --swing: 9deg; transform-origin: 330px 22px; animation-delay: -2s; }
}

@keyframes sway {
  from { rotate: calc(-1 * var(--swing)); }
  to { rotate: var(--swing); }
}
