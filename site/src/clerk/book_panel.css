.book {
  flex: none;
  display: flex;
  flex-wrap: wrap;
  gap: 0.25rem 1rem;
  align-items: center;
  min-height: 5.25rem;
  padding: 0.75rem 1rem;
  border-radius: 0.6rem;
  background: #ffffff12;
  color: var(--faint-chalk);
}

.book.due { background: var(--amber); color: var(--on-amber) }

button {
  width: 3.25rem;
  height: 3.25rem;
  padding: 0;
  border-radius: 0.6rem;
  background: var(--on-amber);
  color: var(--amber);
  font-size: 2rem;
}

.prompt { flex: 1 1 14rem }
.prompt strong { display: block; font-size: 1.5rem; font-weight: 700; line-height: 1.25 }

ol {
  display: grid;
  grid-template-columns: repeat(3, auto);
  gap: 0.15rem 0.75rem;
  margin: 0;
  padding: 0;
}

.written {
  display: grid;
  grid-column: 1 / -1;
  grid-template-columns: subgrid;
  align-items: baseline;
  margin: 0;
  font-size: 0.9rem;
}

.written b {
  padding-inline: 0.5rem;
  border: 1px solid;
  border-radius: 1rem;
  font-size: 0.75rem;
  text-align: center;
}

@media (width < 56rem) {
  .book { min-height: 5.5rem; padding: 0.4rem 0.75rem; font-size: 0.85rem }
  button { display: none }
  .prompt strong { font-size: 1.2rem }
  .written { font-size: 0.8rem }
}
