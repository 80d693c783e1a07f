/* The playing surface is laid out by pose.stet's heights. --px is what one of their pixels is drawn
   as, and sideways.css makes it smaller on the shortest phones. */
:root { --px: 1px; }

/* A view gives such a height as a bare number, and its sheet uses the length that's worked out here. */
.scaled {
  --drawn-height: calc(var(--height) * var(--px));
  --drawn-top: calc(var(--top) * var(--px));
}

main { --spare-height: calc(var(--spare) * var(--px)); }
