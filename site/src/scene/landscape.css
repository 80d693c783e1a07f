/* How much of the morning has come. The last three hours bring it on. */
.landscape { --morning: 0%; }
.landscape[data-hours="6"] { --morning: 18%; }
.landscape[data-hours="7"] { --morning: 45%; }
.landscape[data-hours="8"] { --morning: 100%; }

.zenith { stop-color: color-mix(in oklab, #6f9fd8 var(--morning), #0a1133); }
.horizon { stop-color: color-mix(in oklab, #ffb877 var(--morning), #35477f); }
.stars { fill: #e6ecff; opacity: calc(100% - var(--morning)); }
.moon { fill: #f4f0da; opacity: calc(100% - var(--morning)); }
.sun { fill: #fff0b8; translate: 0 90px; }
[data-hours="8"] .sun { translate: 0 0; }

.mountains { --lap: 90s; fill: color-mix(in oklab, #8a76a3 var(--morning), #1e2953); }
.hills { --lap: 16s; fill: color-mix(in oklab, #3f5a5c var(--morning), #121a38); }
.poles { --lap: 2.5s; fill: color-mix(in oklab, #25363a var(--morning), #080b1c); }
.wire { fill: none; stroke: #080b1c; stroke-width: 1.2; }

stop, .stars, .moon, .sun, .mountains, .hills, .poles {
  transition: stop-color 4s, opacity 4s, fill 4s, translate 4s;
}

@media (prefers-reduced-motion: no-preference) {
  .mountains, .hills, .poles { animation: pass var(--lap) linear infinite; }
}

@keyframes pass {
  to { translate: -400px 0; }
}
