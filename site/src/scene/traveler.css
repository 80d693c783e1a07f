.pillow { fill: #e6dac4; }
.sweater { fill: #37647c; }
.blanket { fill: #9c3f38; }
.sock, .bobble { fill: #e8dcc2; }
.hair { fill: #2c1a14; }
.cap { fill: #d59a3a; }
.skin { fill: var(--skin); stroke: var(--skin-shade); }
.cheek { fill: #d9776a; opacity: 0.55; }

.stripe, .eye, .brim, .arm, .cuff, .holes { fill: none; stroke-linecap: round; stroke-linejoin: round; }
.stripe { stroke: #e3b36a; stroke-width: 5; stroke-linecap: butt; opacity: 0.75; }
.eye { stroke: #2c1a14; stroke-width: 2; }
.brim { stroke: #b87c26; stroke-width: 11; }
.arm { stroke: #457a95; stroke-width: 22; }
.arm.far { stroke: #2a4d61; stroke-width: 20; }
.cuff { stroke: #e8dcc2; stroke-width: 6; }
.holes { stroke: #140a06; stroke-width: 3; stroke-dasharray: 2.6 2; stroke-linecap: butt; }

.cheek, .far-hand, .sock { transform-box: fill-box; transition: scale 120ms, rotate 120ms; }
.cheek { transform-origin: center; }
[data-breath="blow"] .cheek { scale: 1.35; }
[data-breath="draw"] .cheek { scale: 0.65; }

.held { transition: translate 90ms; }
.far-hand { transform-origin: bottom; rotate: 30deg; }
.cupped .far-hand { rotate: -16deg; }

.music { fill: var(--breath, var(--faint)); opacity: 0; transition: opacity 300ms, fill 300ms; }
[data-breath] .music { opacity: 1; }

@media (prefers-reduced-motion: no-preference) {
  .note { animation: drift 1.8s linear infinite; }
  [data-breath="draw"] .note { animation-direction: reverse; }
  .sock { transform-origin: bottom; animation: tap 312.5ms ease-in-out infinite alternate; }
}

@keyframes drift {
  from { opacity: 0; }
  20%, 70% { opacity: 1; }
  50% { translate: 95px -4px; }
  to { translate: 220px -36px; opacity: 0; }
}

@keyframes tap {
  to { rotate: 9deg; }
}
