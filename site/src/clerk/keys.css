.keypad {
  grid-area: keypad;
  display: grid;
  grid-template-columns: minmax(0, 1fr);
  gap: 0.6rem;
  padding: 1rem 1rem 0.6rem;
  border-radius: 1rem;
  background: var(--keypad);
}

/* The reply has room for its longest text, so that the keys never move under a finger. */
.reply {
  display: flex;
  align-items: center;
  height: 4.6rem;
  overflow: auto;
  padding: 0.25rem 0.9rem;
  border-radius: 0.6rem;
  background: var(--background);
  font-weight: 500;
  line-height: 1.3;
}

.reply[data-tone="sold"] { background: #24683f; color: white }
.reply[data-tone="asking"] { background: var(--amber); color: var(--on-amber) }
.reply[data-tone="refused"] { background: #b3261e; color: white }

.entry {
  display: flex;
  gap: 1rem;
  align-items: center;
  justify-content: space-between;
  height: 4.25rem;
  padding-inline: 0.9rem;
  border-radius: 0.6rem;
  background: var(--card);
  box-shadow: inset 0 2px 4px #0002;
}

.entry small { overflow: hidden; font-size: 1rem; text-overflow: ellipsis; white-space: nowrap }

.entry output {
  display: flex;
  align-items: center;
  font-size: 2.5rem;
  font-weight: 700;
  font-variant-numeric: tabular-nums;
}

.entry output::after {
  content: "";
  width: 3px;
  height: 1em;
  margin-inline-start: 3px;
  background: var(--primary);
}

.keys {
  display: grid;
  grid-template: 5rem repeat(4, clamp(3rem, 9dvh, 4.75rem)) 2.5rem / repeat(4, minmax(0, 1fr));
  gap: 0.5rem;
}

.key {
  display: flex;
  flex-direction: column;
  gap: 0.1rem;
  justify-content: center;
  height: auto;
  min-height: 0;
  padding: 0;
  border: 0;
  border-radius: 0.6rem;
  background: var(--action-key);
  box-shadow: 0 2px 0 #0003;
  line-height: 1.15;
  touch-action: manipulation;
  user-select: none;
}

.key:hover { filter: brightness(0.96) }
.key:active { translate: 0 2px; box-shadow: none }

.key kbd {
  padding: 0;
  border: 0;
  background: none;
  box-shadow: none;
  color: inherit;
  font: 700 1.15rem / 1 var(--font-sans);
}

.key small { min-height: 1.15em; color: inherit }
.key.digit { background: var(--digit-key); font-size: 1.7rem }
.key.idle > * { opacity: 0.65 }

.key[data-does="book"]:not(.idle) { background: var(--amber); color: var(--on-amber) }

.key[data-does="bid"] {
  grid-area: 2 / 4 / span 2;
  background: #285040;
  color: white;
  font-size: 1.25rem;
}

.key[data-does="sold"] {
  grid-area: 4 / 4 / span 2;
  background: #a3321f;
  color: white;
  font-size: 1.25rem;
}

.key[data-does="join"] { grid-area: 6 / 1 / auto / -1; flex-direction: row; gap: 0.5rem }

footer { display: flex; justify-content: space-between }

@media (width < 56rem) {
  .keypad { grid-template-columns: minmax(0, 1fr) auto; gap: 0.4rem; padding: 0.5rem }
  .reply { height: 3.4rem; padding: 0 0.6rem; font-size: 0.8rem }

  .entry {
    flex-direction: column-reverse;
    gap: 0;
    align-items: end;
    justify-content: center;
    min-width: 6.5rem;
    height: 3.4rem;
    padding-inline: 0.5rem;
    line-height: 1.1;
  }

  .entry small { max-width: 5.5rem; font-size: 0.7rem }
  .entry output { font-size: 1.6rem }

  .keys {
    grid-template-rows: repeat(5, clamp(2.4rem, (100dvh - 35.35rem) / 5, 4.5rem)) 2rem;
    gap: 0.35rem;
  }

  .keys, footer { grid-column: 1 / -1 }
  .key small { font-size: 0.8rem }
  .key:not([data-does="bid"], [data-does="sold"]) kbd { display: none }
}
