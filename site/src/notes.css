.notes { --largest: 0.95rem; --across: 4; padding-block: 0.35rem; background: #0f0717; }
ol { margin: 0; list-style: none; }
li {
  container-type: inline-size;
  display: flex;
  flex-wrap: wrap;
  gap: 3px;
  place-content: center;
  align-items: center;
  height: 2.6rem;
  margin: 0;
  padding-inline: 1.5px;
  overflow: hidden;
  border-inline-start: 1px solid var(--panel);
}
li:last-child { border-inline-end: 1px solid var(--panel); }

/* A door keeps eight marks, as two rows of four or four rows of two. They shrink to fit its width. */
li .mark { --mark: min(var(--largest), (100cqw + 2.5px) / var(--across) - 3px); }
li .passed { margin-inline: calc(var(--mark) * 0.15); }
.mark { flex: none; width: var(--mark); height: var(--mark); border-radius: 50%; }
.passed { width: calc(var(--mark) * 0.7); height: 3px; border-radius: 2px; background: #9a82b3; }
.paused { background: var(--cream); scale: 0.8; }
.lingered {
  background: var(--gold);
  box-shadow: inset 0 0 0 2px var(--gold), inset 0 0 0 calc(var(--mark) * 0.28) #0f0717;
  scale: 1.15;
}
.glanced_left, .glanced_right { border-radius: 0; background: #8fe0ff; }
.glanced_left { clip-path: polygon(0 50%, 100% 0, 75% 50%, 100% 100%); }
.glanced_right { clip-path: polygon(100% 50%, 0 0, 25% 50%, 0 100%); }

.legend {
  --mark: 0.7rem;
  display: flex;
  gap: 1.1rem;
  justify-content: center;
  margin: 0.2rem 0 0;
  color: var(--haze);
  font-size: 0.78rem;
}
.legend > span { display: flex; gap: 0.35rem; align-items: center; }

@media (max-width: 900px) {
  .notes { --largest: 0.65rem; --across: 2; }
  li { height: 3.3rem; }
}

@media (max-height: 480px) {
  .notes { --largest: 0.6rem; --across: 4; }
  li { height: 1.5rem; }
  .legend { display: none; }
}
