article { display: grid; grid-template-columns: minmax(0, 1fr); gap: 12px; padding: 16px; border: 1px solid var(--line); border-radius: 12px; background: var(--panel); }

h2 { margin: 0; font-size: 1.3rem; letter-spacing: 0; overflow-wrap: anywhere; }

/* A long riff scrolls. The padding leaves room for the outline of the step that's due. */
.riff {
  display: grid;
  grid-template-columns: repeat(auto-fill, minmax(48px, 1fr));
  gap: 6px;
  max-height: 13.5rem;
  margin: -4px;
  padding: 4px;
  overflow-y: auto;
  list-style: none;
}

.riff li {
  display: grid;
  margin: 0;
  padding-block: 5px;
  border: 1px solid color-mix(in srgb, var(--breath, var(--loss)) 55%, var(--night));
  border-radius: 6px;
  color: var(--breath, var(--loss));
  line-height: 1.2;
  text-align: center;
}

.riff small { color: inherit; font-size: 0.7rem; }
.riff .bend { border-style: dashed; border-radius: 14px; }
.riff .rest { --breath: var(--faint); }
.riff .played { background: var(--breath, var(--loss)); color: var(--night); }
.riff [aria-current] { outline: 2px solid #fff; outline-offset: 1px; }
