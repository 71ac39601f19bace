.booth { display: grid; grid-template-columns: minmax(0, 1fr) 20rem; gap: 1rem; }
aside { display: flex; flex-direction: column; gap: 0.8rem; }

/* There's room for the longest clue, so that nothing below it moves when the words change. */
.clue { display: grid; min-height: 6.6rem; padding-block: 0.5rem; }

.transport { display: flex; gap: 0.4rem; align-items: center; margin-top: 0.5rem; }
.transport input { flex: 1; min-width: 0; margin-inline: 0.4rem; }
.time { min-width: 3.4rem; font-variant-numeric: tabular-nums; text-align: end; }

/* Narrow, as in layouts.css */
@media (width <= 900px) {
  .booth { grid-template-columns: minmax(0, 1fr); }
}
