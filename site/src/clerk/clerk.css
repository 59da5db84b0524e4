.clerk {
  display: grid;
  grid-template: "block keypad" auto "lists keypad" 1fr / minmax(0, 1fr) clamp(21rem, 34vw, 27rem);
  gap: 1.25rem 1.5rem;
  align-items: start;
  width: 100%;
  max-width: 84rem;
  margin-inline: auto;
  padding: 1.25rem 1.5rem;
  outline: none;
}

@media (width < 56rem) {
  .clerk {
    grid-template: "block" "keypad" "lists" 1fr / minmax(0, 1fr);
    gap: 0.5rem;
    padding: 0.5rem;
  }
}
