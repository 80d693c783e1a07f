/* Its height is fixed, so that nothing it says can move the harmonica under the pointer. */
.readout { display: flex; align-items: center; gap: 16px; height: 40px; margin-bottom: 30px; }

.now { flex: 1; margin: 0; color: var(--breath, var(--faint)); line-height: 1.2; }
.now strong { margin-inline-end: 4px; font: 700 calc(1.35 * var(--rem))/1 var(--font-heading); }

.prompt { display: flex; align-items: center; gap: 10px; margin: 0; line-height: 1.2; }
.prompt:has(button), .prompt button { flex: none; }
.prompt b { color: var(--breath, var(--loss)); }

label { display: flex; align-items: center; gap: 8px; color: var(--faint); font-size: calc(0.8 * var(--rem)); }
meter { width: clamp(48px, 9vw, 110px); }
meter::-webkit-meter-bar { background: var(--line); }
meter::-webkit-meter-optimum-value { background: var(--faint); transition: width 100ms linear; }
meter::-moz-meter-bar { background: var(--faint); }

@media (max-width: 640px) {
  .readout { gap: 10px; height: 48px; margin-bottom: 24px; font-size: calc(0.8 * var(--rem)); }
  label { flex: none; flex-direction: column; gap: 0; font-size: calc(0.7 * var(--rem)); }
  .now { flex-basis: 50%; } /* A long prompt wraps, or it would push the last words behind the hands. */
  .now strong { font-size: var(--rem); }
}
