.items {
  display: flex;
  flex-wrap: wrap;
  gap: 0.4rem;
  max-height: 10rem;
  margin: 0;
  padding: 0;
  overflow: auto;
  list-style: none;
}

.items li { flex: none; margin: 0 }

.item {
  display: flex;
  gap: 0.5rem;
  align-items: center;
  height: 2.9rem;
  padding: 0 0.75rem;
  border: 1px solid #ffffff55;
  border-radius: 0.5rem;
  opacity: 1;
  color: var(--chalk);
  font-size: 0.9rem;
  line-height: 1.15;
}

.item b { font: 700 1.35rem var(--font-heading) }
.item small { display: block; color: inherit }
.item:enabled { border-color: var(--chalk); background: #ffffff1c }
.item[aria-pressed="true"] { background: var(--manila); color: var(--slate) }
.item.gone { border-style: dashed; border-color: #ffffff33; color: var(--faint-chalk) }
.item.gone b { text-decoration: line-through }

.choice {
  align-content: center;
  min-height: 5.25rem;
  padding: 0.75rem 1rem;
  border-radius: 0.6rem;
  background: var(--manila);
  color: var(--slate);
}

.choice strong { display: block; font-size: 1.5rem; font-weight: 700; line-height: 1.25 }

@media (width < 56rem) {
  .items { flex: none; flex-wrap: nowrap }
  .item { height: 2.3rem; font-size: 0.8rem }
  .choice { min-height: 0; padding: 0.4rem 0.75rem; font-size: 0.85rem }
  .choice strong { font-size: 1.2rem }
}
