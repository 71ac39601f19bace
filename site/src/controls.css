/* layouts.css sets these heights, and makes the words smaller in a short window. */
.controls {
  display: grid;
  gap: 0.6rem;
  place-content: center stretch;
  justify-items: center;
  min-height: var(--controls-height);
  max-height: 10.5rem;
  text-align: center;
}
h2 { font: 800 1.7rem/1.2 var(--font-heading); }
p { margin: 0; color: var(--haze); }
kbd { line-height: 1; }
.won { color: var(--gold); }
.last-call { color: var(--rose); font-weight: 700; }
.row { justify-content: center; }

.buzzer {
  width: 100%;
  height: var(--buzzer-height);
  margin-bottom: 0.5rem;
  border-radius: 3rem;
  background: linear-gradient(#e8433f, #b81c33);
  box-shadow: 0 0.45rem 0 #6e0f27, inset 0 2px 0 #ffffff66;
  color: #fff;
  font: 800 1.65rem var(--font-heading);
  text-align: center;
  cursor: pointer;
  user-select: none;
  touch-action: manipulation;
}
.buzzer:focus-visible { outline-offset: 9px; }
.buzzer.stay {
  background: linear-gradient(#14957f, #0c6b5c);
  box-shadow: 0 0.45rem 0 #06403a, inset 0 2px 0 #ffffff66;
}
.buzzer:disabled { background: var(--line); box-shadow: 0 0.45rem 0 var(--panel); cursor: default; }
