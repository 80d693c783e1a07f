p { margin: 0; color: var(--faint); }

/* It scrolls by itself, so that the riff that's chosen from a long list is still in sight. */
.songs { max-height: 18rem; margin: 0; padding: 0; overflow-y: auto; list-style: none; }
.songs li { margin: 0; border-bottom: 1px solid var(--line); overflow-wrap: anywhere; }
