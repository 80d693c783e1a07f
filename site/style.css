@import "stet/look";
@import "./styles/frame.css";
@import "./styles/scale.css";
@import "./styles/sideways.css";

@palette { color: #e9b45c; gray: cool }

/* It's always night here, so there's one set of colors. Each view has its own sheet beside it,
   and styles/ has those that lay out the whole page. */
:root {
  --night: #0d1020;
  --panel: #171b30;
  --line: #2c3252;
  --ink: #efe8da;
  --faint: #a5a9c2;
  --blow: #f4b860;
  --draw: #72d6c0;
  --blue: #7ea6ff;
  --loss: #e8929a;
  --skin: #c98d62;
  --skin-shade: #96603f;
  --font-heading: "Iowan Old Style", "Palatino Linotype", Georgia, "Liberation Serif", serif;
}

[data-breath="blow"] { --breath: var(--blow); }
[data-breath="draw"] { --breath: var(--draw); }

:root, body { background: var(--night); color: var(--ink); }

/* The look's grays are changed to the night's blues. */
:is(select, .toast), button:not(.plain, .primary, .ghost, .link, .switch, [role="tab"]) {
  background-color: var(--line);
}
