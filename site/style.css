@import "stet/look";

@palette { color: #a3321f; gray: warm }

/* The colors of a sale barn: a slate board, chalk, manila tags, and amber for the absent buyers. */
:root {
  --slate: #1d352d;
  --chalk: #f7f3e6;
  --faint-chalk: #b4c7bb;
  --manila: #eedcae;
  --amber: #ffc53d;
  --on-amber: #2e2100;
  --background: light-dark(#fbf8f1, #171613);
  --font-heading: "Iowan Old Style", Charter, "Palatino Linotype", "Liberation Serif", serif;
  --font-size: 0.95rem;
}

.brand span { overflow: hidden; text-overflow: ellipsis; white-space: nowrap; font: 700 1.15rem var(--font-heading) }
