.panel { --gap: 14px; padding-top: 14px; }

/* A tab's focus ring shows as soon as a note is played, so it needs room round its word. */
aside :global([role="tablist"]) { gap: 0; }
aside :global([role="tab"]) { padding-inline: 12px; }

@media (max-width: 359px) {
  aside :global([role="tab"]) { padding-inline: 8px; }
}
