/* A large group scrolls, so that the paddle's field stays in sight. */
.goods { max-height: 30dvh; margin: 0; padding: 0; overflow-y: auto; list-style: none }

.goods li, .together {
  display: flex;
  gap: 1rem;
  justify-content: space-between;
  max-width: none;
  margin: 0;
  padding-block: 0.15rem;
  font-variant-numeric: tabular-nums;
}

.together { font-weight: 700 }

/* Its room is kept, so that the buttons don't jump as a paddle is typed. */
output { min-height: 1lh; font: 700 1.25rem / 1.3 var(--font-heading) }
