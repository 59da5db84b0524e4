.block {
  grid-area: block;
  display: flex;
  flex-direction: column;
  gap: 1rem;
  min-height: 24rem;
  padding: 1.5rem;
  border-radius: 1rem;
  background: var(--slate);
  color: var(--chalk);
}

header { display: flex; gap: 1rem; align-items: center }
h1 { font-size: 1.9rem; line-height: 1.15; overflow-wrap: anywhere }
.particulars { color: var(--faint-chalk) }

/* The lot's number is drawn as the manila tag that's tied to it. */
.tag {
  flex: none;
  padding: 0.45rem 1rem 0.45rem 2.1rem;
  clip-path: polygon(1rem 0, 100% 0, 100% 100%, 1rem 100%, 0 70%, 0 30%);
  background: radial-gradient(circle at 1rem 50%, var(--slate) 0.25rem, var(--manila) 0.3rem);
  color: var(--slate);
  font: 700 2rem / 1 var(--font-heading);
  text-align: center;
}

.tag small {
  display: block;
  font: 700 0.7rem / 1.4 var(--font-sans);
  letter-spacing: 0.12em;
  text-transform: uppercase;
  color: inherit;
}

.bidding {
  flex: 1;
  display: flex;
  gap: 1rem;
  align-items: center;
  justify-content: space-between;
  min-height: 7.5rem;
}

.standing small { display: block; font-size: 1.05rem; color: var(--faint-chalk) }
.standing strong { margin-inline-end: 0.5rem; font: 700 5.5rem / 1 var(--font-heading) }
.standing span { font-size: 1.25rem; color: var(--faint-chalk) }
.standing.quiet strong { color: var(--faint-chalk) }

.ladder {
  margin: 0;
  padding: 0;
  list-style: none;
  text-align: end;
  white-space: nowrap;
  font-variant-numeric: tabular-nums;
}

.ladder li { margin: 0; font-weight: 600; line-height: 1.45rem }
.ladder li:not(:last-child) { opacity: 0.7 }
.ladder small { font-weight: 400; color: inherit }
.ladder .absent { color: var(--amber) }

.goods {
  display: flex;
  flex-wrap: wrap;
  gap: 0.4rem;
  max-height: 13rem;
  margin: 0;
  padding: 0;
  overflow: auto;
  list-style: none;
}

.goods li {
  margin: 0;
  padding: 0.4rem 0.75rem;
  border: 1px solid #ffffff55;
  border-radius: 0.5rem;
  overflow-wrap: anywhere;
}

.goods b { color: var(--manila) }

@media (width < 56rem) {
  /* The keypad is underneath, so the height is fixed to keep its keys from moving. */
  .block {
    gap: 0.5rem;
    height: clamp(18rem, 100dvh - 28.25rem, 19rem);
    min-height: 0;
    padding: 0.75rem;
    overflow: auto;
  }

  h1 { font-size: 1.2rem }
  .particulars { font-size: 0.8rem }
  .tag { font-size: 1.3rem }
  .bidding { flex: 1 0 auto; min-height: 0 }
  .standing small, .standing span { font-size: 0.9rem }
  .standing strong { font-size: 2.6rem }
  .ladder { display: none }
  .goods { font-size: 0.8rem }
  .goods li { padding: 0.2rem 0.5rem }
}
