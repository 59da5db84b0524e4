.lists {
  grid-area: lists;
  display: grid;
  grid-template-columns: repeat(auto-fit, minmax(min(18rem, 100%), 1fr));
  gap: 1rem 2rem;
  padding-inline: 0.25rem;
}

h2 {
  display: flex;
  align-items: baseline;
  justify-content: space-between;
  padding-block-end: 0.4rem;
  font-size: 1.2rem;
}

h2 small { font: 500 0.9rem var(--font-sans); letter-spacing: 0 }

ul { margin: 0; padding: 0 }

li {
  display: flex;
  gap: 0.6rem;
  align-items: center;
  min-height: 3.1rem;
  margin: 0;
  border-block-start: 1px solid var(--border);
  white-space: nowrap;
}

li div { flex: 1; display: grid; line-height: 1.25 }
li div > * { overflow: hidden; text-overflow: ellipsis }

.lot-number {
  flex: none;
  min-width: 2rem;
  padding: 0.15rem 0.3rem;
  border-radius: 0.3rem;
  background: var(--manila);
  color: var(--slate);
  text-align: center;
}

.badge.absent { background: var(--amber); color: var(--on-amber) }
