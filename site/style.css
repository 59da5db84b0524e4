@import "stet/look";

@palette { color: #a3321f; gray: warm }

/* The colors of a sale barn: a slate board, chalk, manila tags, and amber for the absent buyers. */
:root {
  --slate: #1d352d;
  --chalk: #f7f3e6;
  --faint-chalk: #b4c7bb;
  --manila: #eedcae;
  --amber: #ffc53d;
  --on-amber: #2e2100;
  --keypad: #ede6d6;
  --digit-key: white;
  --action-key: #d9cfb8;
  --font-heading: "Iowan Old Style", Charter, "Palatino Linotype", "Liberation Serif", serif;
  --font-size: 0.95rem;
}

@media screen and (prefers-color-scheme: light) {
  :root { --background: #fbf8f1 }
}

@media screen and (prefers-color-scheme: dark) {
  :root { --keypad: #26241f; --digit-key: #36332c; --action-key: #48443a }
}

/* A long name gives way to the links and the buttons. */
.brand { flex: 0 1 auto; min-width: 1.75rem }
.tools { flex: none }

@media (48rem <= width < 60rem) {
  nav svg { display: none }
}

.brand span {
  overflow: hidden;
  text-overflow: ellipsis;
  white-space: nowrap;
  font: 700 1.15rem var(--font-heading);
}

:where(.clerk) :where(h1, h2, p) { max-width: none; margin: 0 }

.pair {
  display: grid;
  grid-template-columns: repeat(2, minmax(0, 1fr));
  gap: 1rem;
  align-items: start;
}

footer .remove { margin-inline-end: auto }

main.papers { width: 100%; max-width: 50rem; margin-inline: auto; padding-inline: 1rem }

@media print {
  .screen-only, .shell > header { display: none }
  main.papers { display: block; padding: 0 }
}
