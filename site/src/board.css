.board {
  display: grid;
  grid-template-rows: auto 1fr auto;
  min-height: 100dvh;
  padding: 4vmin;
  border: 2vmin solid #6b4a2b;
  background: var(--slate);
  color: var(--chalk);
  font: 4.5vmin / 1.15 var(--font-heading);
  text-align: center;
}

header, footer, .terms { color: var(--faint-chalk) }
h1, p { margin: 0 }
h1 { font-size: 9vmin; line-height: 1.1; overflow-wrap: anywhere }

.stage { display: grid; gap: 1.5vmin; place-content: center; justify-items: center }

.number-tag {
  padding: 0.6vmin 3vmin;
  border-radius: 1vmin;
  background: var(--manila);
  color: var(--slate);
  font-size: 6vmin;
  font-weight: 700;
}

.price { color: var(--amber); font-size: min(28vmin, 15vw); font-weight: 700; line-height: 1 }
