/* The frame, with the stage beside the panels, or above them in a narrow window. */
:root {
  /* How far the harmonica's body runs on past its outer holes. */
  --overhang: 22px;
}

/* A browser would otherwise scroll to follow a rung or a pad that retuning has moved. */
body { display: grid; min-height: 100dvh; overflow-anchor: none; }

main {
  --frame-width: 1480px;
  --frame-height: 880px;
  --frame-top: 16px;
  --frame-edge: 20px;
  --side-width: 350px;
  --side-gap: 24px;

  /* How far the stage's right edge is from the window's. */
  --beyond-stage: calc(
    var(--side-gap) + var(--side-width) + var(--frame-edge) + max(0px, (100vw - var(--frame-width)) / 2)
  );

  /* A toast goes in the picture's corner, since over the table of reeds it would take the next tap. */
  --toast-margin: 8px;
  --toast-top: calc(var(--frame-top) + var(--toast-margin));
  --toast-right: calc(var(--beyond-stage) + var(--toast-margin));

  width: 100%;
  min-height: min(100dvh, var(--frame-height));
  display: grid;
  grid-template: "stage masthead" auto "stage side" 1fr / minmax(0, 1fr) var(--side-width);
  gap: 6px var(--side-gap);
  max-width: var(--frame-width);
  margin: max(0px, (100dvh - var(--frame-height)) / 2) auto auto; /* It's centered, and stays put as it grows. */
  padding: var(--frame-top) var(--frame-edge);
  background: none;
  color: inherit;
}

.masthead { grid-area: masthead; }

/* The instrument's heights are fixed, so its text grows with the browser's only in a wide window. */
.stage { --rem: min(1rem, max(16px, 2vw)); grid-area: stage; font-size: min(1em, var(--rem)); }

/* In a short window the picture is cropped, so that the whole instrument stays in sight. */
.view {
  --rest-of-stage: 500px;

  width: 100%;
  max-height: max(160px, 100dvh - var(--rest-of-stage));
  aspect-ratio: 3;
  overflow: hidden;
  border-radius: 14px;
}

aside { grid-area: side; container: side / inline-size; }

/* The chart stays in sight while the player scrolls down the reeds. Its spare height is kept under
   it, since a page that got shorter would scroll by itself. */
@media (min-width: 981px) {
  .stage { position: sticky; top: var(--frame-top); align-self: start; padding-bottom: var(--spare-height); }
}

/* In one column, a toast goes in the window's corner. */
@media (max-width: 980px) {
  :root { --overhang: 6px; }

  main {
    --toast-top: var(--toast-margin);
    --toast-right: var(--toast-margin);

    grid-template: "masthead" auto "stage" auto "side" 1fr / minmax(0, 1fr);
    padding: 8px;
  }
}
