/* layouts.css sets these figures, and fits the stage into the height that's left. */
.console {
  display: grid;
  grid-template-columns: var(--console-columns);
  gap: var(--console-gap);
  min-height: 10.5rem;
}
.habits { display: grid; order: var(--habits-order); align-content: center; }

/* Its height is fixed, with room for the longest clue, so that the button below it never moves. */
.hints {
  display: grid;
  grid-column: 1 / -1;
  grid-template-columns: 1fr auto;
  align-items: center;
  height: var(--hints-height);
  padding-block: 0;
  line-height: 1.3;
}
.price { margin: 0; color: var(--gold); font-size: 1.15rem; font-weight: 700; }

.proscenium { container-type: inline-size; }
.boards { position: relative; }
.prompt {
  position: absolute;
  inset: 72% 0 auto;
  color: var(--cream);
  font: italic 800 clamp(1.6rem, 6dvh, 3rem) var(--font-heading);
  text-align: center;
  text-shadow: 0 0 1.5rem var(--gold);
}
.door-buttons { position: absolute; inset: 22% 0 38%; }
.door-buttons button { height: 100%; border-radius: 3rem 3rem 0.4rem 0.4rem; cursor: pointer; }
.door-buttons button:is(:hover, :focus-visible) {
  background: #5fe0c833;
  box-shadow: 0 0 1.5rem #5fe0c8aa;
}

.meter { display: grid; grid-template-columns: auto 1fr; gap: 0.4rem 1rem; align-content: center; }
small { display: block; color: var(--haze); }
.next-prize { grid-column: 1 / -1; }
.prize {
  display: block;
  min-width: 7ch;
  color: var(--gold);
  font: 800 2.1rem/1.1 var(--font-heading);
  animation: drop 500ms ease-out;
}
.ladder { display: flex; gap: 3px; align-items: end; height: 4rem; }
.ladder span { flex: 1; border-radius: 2px; background: #8a6a34; }
.ladder .current { background: var(--gold); }
.ladder .spent { background: var(--line); }

@media (forced-colors: active) {
  .ladder { outline: 0.3rem solid var(--panel); background: var(--panel); forced-color-adjust: none; }
}

@keyframes drop {
  from { color: var(--rose); translate: 0 -0.4rem; }
}
