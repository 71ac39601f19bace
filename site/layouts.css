/* How a round fits the window. Every window has exactly one of seven layouts:

                          under 568 wide    568 to 900    over 900
       640 high or more   upright           upright       desktop
       481 to 639         small phone       low tablet    low desktop
       480 or less        tiny              sideways      sideways

   A layout gives the height of each part of a round, and the stage gets what's left. After the
   layouts come four trims, which several of them share:

       narrow      900 wide or less           a smaller prize meter
       phone       640 wide or less           a taller stage, a smaller title and smaller odds
       short       639 high or less           smaller gaps and words
       landscape   short, and 568 or wider    the hints beside the controls, and a one-row top bar

   So 600 by 400 is sideways, with all four trims. The other screens only go by narrow and phone,
   in their own style sheets. layouts.tests plays a round at the edges of every layout. */


/* ---- What the heights add up to ---- */

/* These are the parts at their tallest, which is on a touch screen. They only keep the room, so if
   you make one of these parts taller in its own style sheet, make its figure larger here. */
:root {
  --top-bar-room: 2.75rem;
  --second-row-room: 1.5rem;
  --marks-padding-room: 0.7rem;
  --legend-room: 1.3rem;
  --odds-room: 0rem;
  --hints-room: 0rem;
}
.practice { --odds-room: 2rem; --hints-room: calc(var(--hints-height) + var(--console-gap)); }

@property --stage-room { syntax: "<length>"; inherits: false; initial-value: 0px; }
@property --unstretched { syntax: "<length>"; inherits: false; initial-value: 0px; }

.boards {
  /* From the top of the window down. --spare is for controls that outgrow --controls-height, as
     when their words wrap, and a layout may have more of it than they need. */
  --around-stage: calc(
    var(--page-top) + var(--top-bar-room) + var(--second-row-room) + var(--page-gap)
    + var(--odds-room)
    + var(--marks-padding-room) + var(--marks-height) + var(--legend-room) + var(--page-gap)
    + var(--hints-room) + var(--controls-height) + var(--spare)
  );
  --stage-room: max(100svh - var(--around-stage), 5rem);
  --unstretched: calc(100cqw * 440 / 1200);

  /* A round's stage is drawn lower than usual if it must be. tan(atan2(a, b)) is a / b. */
  --stretch: min(var(--usual-stretch), tan(atan2(var(--stage-room), var(--unstretched))));
}


/* ---- The stage's usual shape ---- */

/* The art reads --stretch, which is how many times its own height the set is drawn. */
:root { --usual-stretch: 1; --stretch: var(--usual-stretch); }

/* On a phone it's taller, so that the doors stay easy to see. */
@media (width <= 640px) {
  :root { --usual-stretch: 1.7; }
}

/* Elsewhere a practice's is lower, to make room for the hints, and sideways they both are. */
@media (width >= 641px) and (height > 480px) {
  .practice { --usual-stretch: 0.78; }
}

@media (width >= 641px) and (height <= 480px) {
  :root { --usual-stretch: 0.66; }
  .practice { --usual-stretch: 0.5; }
}


/* ---- The layouts ---- */

/* Each gives its figures for a real match, and then those that differ in a practice. The stage is
   `.practice` from the start of a round, but the console isn't `.with-hints` until the pick.
   --controls-height has to hold the big button and the line under it. */

/* Desktop: the habits, controls and prize side by side, under a practice's hints. */
@media (width > 900px) and (height > 639px) {
  :root {
    --second-row-room: 0rem;
    --marks-height: 2.6rem; --largest-mark: 0.95rem; --marks-across: 4;
    --console-columns: 1fr 1.15fr 1fr; --habits-order: 0;
    --buzzer-height: 5.6rem; --controls-height: 8rem; --spare: 1.65rem;
  }
  .practice, .with-hints { --hints-height: 4.2rem; --spare: 1.85rem; }
}

/* Upright: one column, with the habits last. */
@media (width <= 900px) and (height > 639px) {
  :root {
    --marks-height: 3.3rem; --largest-mark: 0.65rem; --marks-across: 2;
    --console-columns: 1fr; --habits-order: 1;
    --buzzer-height: 5.6rem; --controls-height: 8rem; --spare: 1.15rem;
  }
  .practice, .with-hints {
    --hints-height: 7rem; --console-gap: 0.6rem;
    --buzzer-height: 3.4rem; --controls-height: 5.8rem; --spare: 2.25rem;
  }
  .console .hints { grid-template: 1fr 1.6rem / 1fr; }
  .console .price { align-self: start; font-size: 1rem; }
}

/* Small phone: one column, with lower hints. */
@media (width < 568px) and (480px < height <= 639px) {
  :root {
    --marks-height: 3.3rem; --largest-mark: 0.65rem; --marks-across: 2;
    --console-columns: 1fr; --habits-order: 1;
    --buzzer-height: 5.6rem; --controls-height: 8rem; --spare: 2.55rem;
  }
  .practice, .with-hints {
    --hints-height: 6rem; --console-gap: 0.4rem;
    --buzzer-height: 3.4rem; --controls-height: 6rem; --spare: 0.15rem;
  }
}

/* Low tablet: one column, but two in a practice. */
@media (568px <= width <= 900px) and (480px < height <= 639px) {
  :root {
    --second-row-room: 0rem;
    --marks-height: 3.3rem; --largest-mark: 0.65rem; --marks-across: 2;
    --console-columns: 1fr; --habits-order: 1;
    --buzzer-height: 5.6rem; --controls-height: 8rem; --spare: 4.05rem;
  }
  .practice, .with-hints {
    --hints-height: 6rem; --console-columns: 1.1fr 1fr; --console-gap: 0.4rem;
    --buzzer-height: 3.4rem; --controls-height: 6rem; --spare: 0.65rem;
  }
}

/* Low desktop: three columns, but two in a practice. */
@media (width > 900px) and (480px < height <= 639px) {
  :root {
    --second-row-room: 0rem;
    --marks-height: 2.6rem; --largest-mark: 0.95rem; --marks-across: 4;
    --console-columns: 1fr 1.15fr 1fr; --habits-order: 0;
    --buzzer-height: 5.6rem; --controls-height: 8rem; --spare: 3.05rem;
  }
  .practice, .with-hints {
    --hints-height: 6rem; --console-columns: 1.1fr 1fr; --console-gap: 0.4rem; --habits-order: 1;
    --buzzer-height: 3.4rem; --controls-height: 6rem; --spare: 1.35rem;
  }
}

/* Sideways: the controls beside the prize, or else the hints, and the marks with no legend. */
@media (width >= 568px) and (height <= 480px) {
  :root {
    --second-row-room: 0rem; --legend-room: 0rem;
    --marks-height: 1.5rem; --largest-mark: 0.6rem; --marks-across: 4;
    --console-columns: 1fr 1fr; --habits-order: 1;
    --buzzer-height: 3rem; --controls-height: 6rem; --spare: 0.65rem;
  }
  .practice, .with-hints {
    --hints-height: 6rem; --console-columns: 1.1fr 1fr; --console-gap: 0.4rem;
  }
  .notes .legend { display: none; }
  .console .meter { padding-block: 0.3rem; }
  .console .habits, .with-hints .meter { grid-column: 1 / -1; }
}

/* Tiny: one column, and the marks with no legend. A round needn't fit here. */
@media (width < 568px) and (height <= 480px) {
  :root {
    --legend-room: 0rem;
    --marks-height: 1.5rem; --largest-mark: 0.6rem; --marks-across: 4;
    --console-columns: 1fr; --habits-order: 1;
    --buzzer-height: 3rem; --controls-height: 8rem; --spare: 5.65rem;
  }
  .practice, .with-hints {
    --hints-height: 6rem; --console-gap: 0.4rem; --controls-height: 6rem; --spare: 3.25rem;
  }
  .notes .legend { display: none; }
}


/* ---- The trims ---- */

/* A view's own style sheet comes after this one, so a selector here names a parent in order to win.
   Where two trims set the same thing, the later one wins. */

:root { --page-top: 0.7rem; --page-side: 1rem; --page-gap: 0.8rem; --console-gap: 0.8rem; }

/* Narrow */
@media (width <= 900px) {
  .console .prize { font-size: 1.7rem; }
  .console .ladder { height: 2.8rem; }
  .console .hints { padding-inline: 0.6rem; }
}

/* Phone. The score goes in a second row of the top bar, unless the window is landscape too. */
@media (width <= 640px) {
  :root { --page-side: 0.5rem; }
  .studio .top-bar { column-gap: 0; }
  .top-bar h1 { font-size: min(1.15rem, 4.5vw); }
  .top-bar .standing { order: 1; width: 100%; }
  .proscenium .odds { font-size: 0.68rem; }
}

/* Short */
@media (height <= 639px) {
  :root { --page-top: 0.3rem; --page-gap: 0.3rem; }
  .console .hints { grid-template: 1fr 1.3rem / 1fr; font-size: 0.9rem; line-height: 1.2; }
  .console .price { align-self: start; font-size: 0.9rem; }
  .console .controls { gap: 0.3rem; }
  .controls h2 { font-size: 1.3rem; line-height: 1.1; }
  .controls p { font-size: 0.85rem; line-height: 1.15; }
  .controls button.large { padding-inline: 0.6rem; font-size: 0.95rem; }
  .controls .buzzer { font-size: 1.35rem; }
}

/* Landscape */
@media (height <= 639px) and (width >= 568px) {
  .practice { --hints-room: 0rem; }
  .console .hints { grid-column: auto; font-size: min(0.9rem, 2.25vw); }

  /* In a narrow window, the top bar has to be squeezed to stay in one row. */
  @media (width <= 900px) {
    .studio .top-bar { flex-wrap: nowrap; column-gap: 0.6rem; }
    .top-bar h1 { font-size: 2.6vw; line-height: 1; }
    .top-bar .standing { order: 0; gap: 0.7rem; width: auto; font-size: 0.9rem; white-space: nowrap; }
    .top-bar .tools { flex: none; }
  }
}
