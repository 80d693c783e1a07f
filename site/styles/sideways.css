/* A phone held sideways has room for just the instrument, so the picture comes after it. */
@media (min-width: 480px) and (max-height: 500px) {
  main { padding-top: 0; }
  .stage { display: flex; flex-direction: column; top: 0; }
  .view { order: 1; margin-top: 8px; }

  /* The hands get what room the factory's chart leaves, and go behind the readout. */
  .stage > .readout { z-index: 1; height: 34px; margin-bottom: clamp(0px, 100svh - 360px, 30px); background: var(--night); }

  /* In one column, the title comes after the instrument too. A finger on the instrument doesn't
     scroll, so a thumb's width is left at each side for that. */
  @media (max-width: 980px) {
    main { grid-template: "stage" auto "masthead" auto "side" 1fr / minmax(0, 1fr); }
    .stage { padding-inline: 40px; }
  }

  /* The readout and the factory's chart then fit in 320 pixels. A browser lays out eighths of a
     pixel exactly, so no rounding can move the table of reeds. */
  @media (height < 360px) {
    :root { --px: 0.875px; }
  }
}
