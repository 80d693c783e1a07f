.zenith { stop-color: #0a1133; }
.horizon { stop-color: #35477f; }
.stars { fill: #e6ecff; }
.moon { fill: #f4f0da; }

.mountains { --lap: 90s; fill: #1e2953; }
.hills { --lap: 16s; fill: #121a38; }
.poles { --lap: 2.5s; fill: #080b1c; }
.wire { fill: none; stroke: #080b1c; stroke-width: 1.2; }

@media (prefers-reduced-motion: no-preference) {
  .mountains, .hills, .poles { animation: pass var(--lap) linear infinite; }
}

@keyframes pass {
  to { translate: -400px 0; }
}
