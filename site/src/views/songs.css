p { margin: 0; color: var(--faint); }
.tools p { flex: 1; font-size: 0.8rem; line-height: 1.15; }
.unreached { color: var(--loss); }

/* It scrolls by itself, so that the riff that's chosen from a long list is still in sight. */
.songs { max-height: 18rem; margin: 0; padding: 0; overflow-y: auto; list-style: none; }
.songs li { margin: 0; border-bottom: 1px solid var(--line); overflow-wrap: anywhere; }
.songs button { width: 100%; padding: 9px 8px; border-radius: 6px; outline-offset: -2px; color: var(--faint); text-align: start; white-space: normal; }
.songs button:hover, .songs [aria-current] { color: var(--ink); }
.songs [aria-current] { font-weight: 700; }
