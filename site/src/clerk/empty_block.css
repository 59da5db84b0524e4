.empty-block {
  grid-area: block;
  display: grid;
  gap: 1rem;
  place-content: center;
  justify-items: center;
  min-height: min(24rem, 70vw);
  padding: 1rem;
  border-radius: 1rem;
  background: var(--slate);
  color: var(--chalk);
  text-align: center;
}

h1 { font-size: clamp(1.6rem, 4vw, 3rem) }
.row { justify-content: center }
.button { background: var(--manila); color: var(--slate); font-weight: 600 }
