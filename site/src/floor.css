.console { display: grid; grid-template-columns: 1fr 1.15fr 1fr; gap: 0.8rem; min-height: 10.5rem; }
.habits { display: grid; align-content: center; }

/* Its height is fixed, with room for the longest clue, so that the button below it never moves. */
.coaching {
  display: grid;
  grid-column: 1 / -1;
  grid-template-columns: 1fr auto;
  align-items: center;
  height: 4.2rem;
  padding-block: 0;
  line-height: 1.3;
}
.price { margin: 0; color: var(--gold); font-size: 1.15rem; font-weight: 700; }

/* The set is drawn lower than usual where that's needed to fit the round into the window. Each
   layout below says how much height the top bar, marks, hints and controls take, at their tallest. */
@property --room { syntax: "<length>"; inherits: false; initial-value: 0px; }
@property --unstretched { syntax: "<length>"; inherits: false; initial-value: 0px; }
.proscenium { --usual-stretch: var(--stretch); --around-stage: 19.3rem; container-type: inline-size; }
.practice { --around-stage: 26.5rem; }
.boards {
  --room: max(100svh - var(--around-stage), 5rem);
  --unstretched: calc(100cqw * 440 / 1200);

  /* tan(atan2(a, b)) divides one length by another. */
  --stretch: min(var(--usual-stretch), tan(atan2(var(--room), var(--unstretched))));
  position: relative;
}
.prompt {
  position: absolute;
  inset: 72% 0 auto;
  color: var(--cream);
  font: italic 800 clamp(1.6rem, 6dvh, 3rem) var(--font-heading);
  text-align: center;
  text-shadow: 0 0 1.5rem var(--gold);
}
.door-buttons { position: absolute; inset: 22% 0 38%; }
.door-buttons button { height: 100%; border-radius: 3rem 3rem 0.4rem 0.4rem; cursor: pointer; }
.door-buttons button:is(:hover, :focus-visible) {
  background: #5fe0c833;
  box-shadow: 0 0 1.5rem #5fe0c8aa;
}

.meter { display: grid; grid-template-columns: auto 1fr; gap: 0.4rem 1rem; align-content: center; }
small { display: block; color: var(--haze); }
.next-prize { grid-column: 1 / -1; }
.prize {
  display: block;
  min-width: 7ch;
  color: var(--gold);
  font: 800 2.1rem/1.1 var(--font-heading);
  animation: drop 500ms ease-out;
}
.ladder { display: flex; gap: 3px; align-items: end; height: 4rem; }
.ladder span { flex: 1; border-radius: 2px; background: #8a6a34; }
.ladder .current { background: var(--gold); }
.ladder .spent { background: var(--line); }

@media (forced-colors: active) {
  .ladder { outline: 0.3rem solid var(--panel); background: var(--panel); forced-color-adjust: none; }
}

@keyframes drop {
  from { color: var(--rose); translate: 0 -0.4rem; }
}

/* A lower stage makes room for the odds and the clue. */
@media (min-width: 641px) {
  .practice { --stretch: 0.78; }
}

@media (max-width: 900px) {
  .proscenium { --around-stage: 21rem; }
  .practice { --around-stage: 29.5rem; }
  .console { grid-template-columns: 1fr; }
  .habits { order: 1; }
  .prize { font-size: 1.7rem; }
  .ladder { height: 2.8rem; }
  .coached { --buzzer-height: 3.4rem; --controls-height: 5.8rem; gap: 0.6rem; }
  .coaching { grid-template: 1fr 1.6rem / 1fr; height: 7rem; padding-inline: 0.6rem; }
  .price { align-self: start; font-size: 1rem; }
}

@media (max-height: 639px) {
  .practice { --around-stage: 25rem; }
  .coached { --buzzer-height: 3.4rem; --controls-height: 6rem; gap: 0.4rem; }
  .coaching { grid-template: 1fr 1.3rem / 1fr; height: 6rem; font-size: 0.9rem; line-height: 1.2; }
  .price { align-self: start; font-size: 0.9rem; }
}

/* Where there's more width than height, the controls go beside the clue, or else the prize. */
@media (max-height: 639px) and (min-width: 568px) {
  .practice { --around-stage: 17.6rem; }
  .console.coached { grid-template-columns: 1.1fr 1fr; }
  .coaching { grid-column: auto; font-size: min(0.9rem, 2.25vw); }
  .coached .habits { order: 1; }
}

@media (max-height: 480px) and (min-width: 568px) {
  .proscenium { --around-stage: 12.5rem; }
  .practice { --around-stage: 14.5rem; }
  .console { --controls-height: 6rem; grid-template-columns: 1fr 1fr; }
  .habits { order: 1; grid-column: 1 / -1; }
  .meter { padding-block: 0.3rem; }
  .coached .meter { grid-column: 1 / -1; }
}

@media (max-height: 480px) and (min-width: 641px) {
  .practice { --stretch: 0.5; }
}
