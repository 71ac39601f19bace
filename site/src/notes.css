/* layouts.css sizes the marks, and keeps room for this padding and the legend. */
.notes { padding-block: 0.35rem; background: #0f0717; }
ol { margin: 0; list-style: none; }
li {
  container-type: inline-size;
  display: flex;
  flex-wrap: wrap;
  gap: 3px;
  place-content: center;
  align-items: center;
  height: var(--marks-height);
  margin: 0;
  padding-inline: 1.5px;
  overflow: hidden;
  border-inline-start: 1px solid var(--panel);
}
li:last-child { border-inline-end: 1px solid var(--panel); }

/* A door keeps eight marks, as two rows of four or four rows of two. They shrink to fit its width. */
li .mark { --mark: min(var(--largest-mark), (100cqw + 2.5px) / var(--marks-across) - 3px); }
li .passed { margin-inline: calc(var(--mark) * 0.15); }
.mark { flex: none; width: var(--mark); height: var(--mark); border-radius: 50%; }
.passed { width: calc(var(--mark) * 0.7); height: 3px; border-radius: 2px; background: #9a82b3; }
.paused { background: var(--cream); scale: 0.8; }
.lingered {
  background: var(--gold);
  box-shadow: inset 0 0 0 2px var(--gold), inset 0 0 0 calc(var(--mark) * 0.28) #0f0717;
  scale: 1.15;
}
.glanced_left, .glanced_right { border-radius: 0; background: #8fe0ff; }
.glanced_left { clip-path: polygon(0 50%, 100% 0, 75% 50%, 100% 100%); }
.glanced_right { clip-path: polygon(100% 50%, 0 0, 25% 50%, 0 100%); }

.legend {
  --mark: 0.7rem;
  display: flex;
  gap: 1.1rem;
  justify-content: center;
  margin: 0.2rem 0 0;
  color: var(--haze);
  font-size: 0.78rem;
}
.legend > span { display: flex; gap: 0.35rem; align-items: center; }
