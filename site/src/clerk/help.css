/* The list scrolls by itself, or else a short window would open at its end, by the Close button. */
dl { display: block; max-height: max(100dvh - 18rem, 8rem); margin-block: 0.5rem 1rem; overflow: auto }

dl div {
  display: flex;
  gap: 1rem;
  align-items: center;
  justify-content: space-between;
  padding-block: 0.3rem;
  border-block-end: 1px solid var(--border);
}

dt { margin: 0; color: inherit; font: inherit }
dd { display: flex; gap: 0.2rem; margin: 0 }

kbd {
  min-width: 1.7rem;
  padding: 0.15rem 0.45rem;
  background: var(--action-key);
  color: inherit;
  font: 700 0.9rem / 1.4 var(--font-sans);
  text-align: center;
}
