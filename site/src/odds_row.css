/* layouts.css keeps --odds-room for this row in a practice. */
.odds { margin: 0; padding-block: 0.3rem; background: #0f0717; list-style: none; }
li { margin: 0; font-weight: 700; font-variant-numeric: tabular-nums; text-align: center; }
.chosen { color: var(--mint); }
.prized { color: var(--gold); }
.gone { color: #9a82b3; font-size: 0.8em; font-weight: 400; }
