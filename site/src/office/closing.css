.reconciliation {
  display: grid;
  grid-template-columns: repeat(auto-fit, minmax(min(20rem, 100%), 1fr));
  gap: 1rem 2rem;
}

.billed {
  display: grid;
  gap: 0.5rem;
  place-content: center;
  justify-items: center;
  padding: 1.5rem;
  border-radius: 1rem;
  background: var(--slate);
  color: var(--chalk);
}

.billed strong { font: 700 clamp(2.2rem, 5vw, 3.75rem) / 1 var(--font-heading) }
.verdict { display: flex; gap: 0.4rem; align-items: center; color: var(--manila) }

.bar {
  display: flex;
  height: 1.75rem;
  overflow: hidden;
  border-radius: 0.4rem;
  background: var(--accent);
}

.shares { display: block; margin: 0.75rem 0 0 }
.shares div { display: flex; justify-content: space-between; padding-block: 0.35rem }

.shares dt, .shares dd {
  margin: 0;
  color: inherit;
  font: inherit;
  font-variant-numeric: tabular-nums;
}

.shares i {
  display: inline-block;
  width: 0.7rem;
  height: 0.7rem;
  margin-inline-end: 0.5rem;
  border-radius: 0.2rem;
}

.together { border-block-start: 1px solid; font-weight: 700 }

@media screen {
  .unsold { max-height: 70vh }
}

@media print {
  i { print-color-adjust: exact }
  .billed { border: 1px solid; background: none }
  .billed, .verdict { color: inherit }
}
