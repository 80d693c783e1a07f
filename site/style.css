@import "stet/look";

@palette { color: #e9b45c; gray: cool }

/* It's always night here, so there's one set of colors. Each view has its own sheet beside it. */
:root {
  --night: #0d1020;
  --panel: #171b30;
  --line: #2c3252;
  --ink: #efe8da;
  --faint: #a5a9c2;
  --blow: #f4b860;
  --draw: #72d6c0;
  --blue: #7ea6ff;
  --loss: #e8929a;
  --skin: #c98d62;
  --skin-shade: #96603f;
  --font-heading: "Iowan Old Style", "Palatino Linotype", Georgia, "Liberation Serif", serif;

  /* How far the harmonica's body runs on past its outer holes. */
  --overhang: 22px;

  /* The unit of the playing surface's heights. */
  --px: 1px;
}

[data-breath="blow"] { --breath: var(--blow); }
[data-breath="draw"] { --breath: var(--draw); }

:root, body { background: var(--night); color: var(--ink); }

/* A browser would otherwise scroll to follow a rung or a pad that retuning has moved. */
body { display: grid; min-height: 100dvh; overflow-anchor: none; }

main {
  width: 100%;
  min-height: min(100dvh, 880px);
  display: grid;
  grid-template: "stage masthead" auto "stage side" 1fr / minmax(0, 1fr) 350px;
  gap: 6px 24px;
  max-width: 1480px;
  margin: max(0px, (100dvh - 880px) / 2) auto auto; /* It's centered, and stays put as it grows. */
  padding: 16px 20px;
  background: none;
  color: inherit;
}

.masthead { grid-area: masthead; }

/* The instrument's heights are fixed, so its text grows with the browser's only in a wide window. */
.stage { --rem: min(1rem, max(16px, 2vw)); grid-area: stage; font-size: min(1em, var(--rem)); }

/* In a short window the picture is cropped, so that the whole instrument stays in sight. */
.view {
  width: 100%;
  max-height: max(160px, 100dvh - 500px);
  aspect-ratio: 3;
  overflow: hidden;
  border-radius: 14px;
}

aside { grid-area: side; container: side / inline-size; }

/* A toast goes in the picture's corner, since over the table of reeds it would take the next tap. */
.toasts { --top: 24px; --right: calc(402px + max(0px, (100vw - 1480px) / 2)); --toasts-inset: var(--top) var(--right) auto auto; }

/* Every Undo has to be on the screen, so the window limits a toast's size, and its words don't. */
.toasts { width: 21rem; max-width: calc(100vw - var(--right) - 8px); font-size: min(1em, 5vmin); }
.toast { gap: 0.6em; margin-top: 8px; padding: 8px 8px 8px 0.9em; font-size: inherit; }
.toast button { min-height: 26px; }
.toast > span { display: -webkit-box; -webkit-box-orient: vertical; -webkit-line-clamp: 2; overflow: hidden; overflow-wrap: anywhere; }

/* Four of those fit in any window. More close up, and in a short one they take a second column. */
.toasts:has(.toast:nth-child(5)) {
  display: flex;
  flex-flow: column wrap-reverse;
  column-gap: 8px;
  font-size: min(1em, 16px);
  max-height: calc(100dvh - var(--top)) !important;

  .toast { height: 32px; margin-top: 4px; padding-block: 0; }
  .toast > span { -webkit-line-clamp: 1; }
  @media (max-height: 460px) and (min-width: 480px) { max-width: calc((100vw - var(--right)) / 2 - 8px); }
}

/* The chart stays in sight while the player scrolls down the reeds. Its spare height is kept under
   it, since a page that got shorter would scroll by itself. */
@media (min-width: 981px) {
  .stage { position: sticky; top: 16px; align-self: start; padding-bottom: var(--spare-height); }
}

@media (max-width: 980px) {
  :root { --overhang: 6px; }

  main { grid-template: "masthead" auto "stage" auto "side" 1fr / minmax(0, 1fr); padding: 8px; }
  .toasts { --top: 8px; --right: 8px; }
}

/* A phone held sideways has room for just the instrument, so the picture comes after it. */
@media (min-width: 480px) and (max-height: 500px) {
  main { padding-top: 0; }
  .stage { display: flex; flex-direction: column; top: 0; }
  .view { order: 1; margin-top: 8px; }

  /* In one column, so does the title. A finger on the instrument doesn't scroll, so a thumb's width
     is left at each side for that. */
  @media (max-width: 980px) {
    main { grid-template: "stage" auto "masthead" auto "side" 1fr / minmax(0, 1fr); }
    .stage { padding-inline: 40px; }
  }

  /* The readout and the factory's chart then fit in 320 pixels. A browser lays out eighths of a
     pixel exactly, so no rounding can move the table of reeds. */
  @media (height < 360px) {
    :root { --px: 0.875px; }
  }
}

/* The look's grays are changed to the night's blues. */
:is(select, .toast), button:not(.plain, .primary, .ghost, .link, .switch, [role="tab"]) {
  background-color: var(--line);
}
