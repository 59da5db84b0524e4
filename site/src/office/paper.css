.paper {
  padding: clamp(1rem, 5vw, 2.5rem);
  border-block-start: 0.4rem solid var(--primary);
  border-radius: 0.25rem;
  background: var(--card);
  box-shadow: 0 1px 2px #0002, 0 8px 24px #0001;
}

header { display: block; margin-block-end: 1.5rem }
header p { max-width: none; margin: 0 }
h2 { margin: 1.25rem 0 0.25rem; font: 700 2rem / 1.1 var(--font-heading); overflow-wrap: anywhere }

.letterhead {
  display: flex;
  gap: 1rem;
  justify-content: space-between;
  color: var(--primary-text);
  font-size: 0.75rem;
  font-weight: 700;
  letter-spacing: 0.1em;
  text-transform: uppercase;
}

table { display: table; width: 100% }
.description { width: 100% }
.amount { text-align: end; white-space: nowrap; font-variant-numeric: tabular-nums }

/* A price lines up with the sums below it, whether or not a button follows. */
.amount, .move { padding-inline-end: 0 }
.move { padding-block: 0 }

th[scope="row"], th[scope="row"] + td {
  height: auto;
  padding-block: 0.35rem;
  border: 0;
  color: inherit;
  font-size: inherit;
  font-weight: 400;
  text-align: end;
  white-space: normal;
}

.total th[scope="row"], .total th[scope="row"] + td { font-size: 1.2rem; font-weight: 700 }

.back { margin-inline-end: auto }

@media print {
  .paper { padding-inline: 0; box-shadow: none }
  .paper + .paper { break-before: page }

  /* A browser would otherwise repeat the totals on each sheet of a long bill. */
  tfoot { display: table-row-group; break-inside: avoid }
}
