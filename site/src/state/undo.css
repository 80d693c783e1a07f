/* Every Undo has to be on the screen, so the window limits a toast's size, and its words don't.
   frame.css says which corner they go in. */
.toasts {
  --toasts-inset: var(--toast-top) var(--toast-right) auto auto;
  --room: calc(100vw - var(--toast-right));

  width: 21rem;
  max-width: calc(var(--room) - var(--toast-margin));
  font-size: min(1em, 5vmin);
}

.toasts :global(.toast) { gap: 0.6em; margin-top: 8px; padding: 8px 8px 8px 0.9em; font-size: inherit; }
.toasts :global(.toast button) { min-height: 26px; }
.toasts :global(.toast > span) { display: -webkit-box; -webkit-box-orient: vertical; -webkit-line-clamp: 2; overflow: hidden; overflow-wrap: anywhere; }

/* Four of those fit in any window. More close up to a line each, of 36 pixels with its margin. */
.toasts:has(:global(.toast:nth-child(5))) {
  display: flex;
  flex-flow: column wrap-reverse;
  column-gap: var(--toast-margin);
  font-size: min(1em, 16px);
  max-height: calc(100dvh - var(--toast-top)) !important;

  :global(.toast) { height: 32px; margin-top: 4px; padding-block: 0; }
  :global(.toast > span) { -webkit-line-clamp: 1; }

  /* undo.stet's twelve then reach 456 pixels down, so in a shorter window they take a second column. */
  @media (max-height: 460px) and (min-width: 480px) { max-width: calc(var(--room) / 2 - var(--toast-margin)); }
}
