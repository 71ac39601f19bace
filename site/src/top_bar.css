/* layouts.css rearranges this in a small window. If you make it taller, raise --top-bar-room there,
   or --second-row-room for a phone's score, and the stage and the replay's graph will make way. */
.top-bar { display: flex; flex-wrap: wrap; gap: 0 1.2rem; align-items: center; min-height: 2.3rem; }
h1 { margin-inline-end: auto; }
.standing {
  display: flex;
  gap: 1.2rem;
  justify-content: space-between;
  margin: 0;
  color: var(--haze);
  font-size: 1.05rem;
}
.tools { display: flex; justify-content: end; min-width: 8rem; }
.practice-tag { padding-inline: 0.6rem; border-radius: 1rem; background: var(--mint); color: #06302a; }
.winnings { color: var(--gold); }
