.timing { display: grid; gap: 0.6rem; }
h2 { color: var(--gold); font: 800 1.4rem/1.25 var(--font-heading); }
figure { margin: 0; }
figcaption, small { color: var(--haze); font-size: 0.8rem; line-height: 1.3; }
svg { display: block; width: 100%; max-width: 28rem; margin-bottom: 0.3rem; }

text { fill: var(--haze); font-size: 11px; }
.stake { fill: none; stroke: var(--haze); stroke-dasharray: 3 3; }
.worth { fill: #8b68b8; }
.now { stroke: #fff; stroke-width: 1.5; }
.best { --dot: var(--gold); }
.yours { --dot: var(--mint); }
circle { fill: var(--dot); stroke: var(--panel); stroke-width: 2; }

.offer {
  position: relative;
  display: grid;
  gap: 0;
  justify-content: start;
  padding: 0.3rem 0.2rem 0.3rem 1.3rem;
  border-radius: 6px;
  text-align: start;
}
.offer:hover { background: var(--line); }
.offer::before {
  content: "";
  position: absolute;
  top: 0.6rem;
  left: 0.25rem;
  width: 0.65rem;
  height: 0.65rem;
  border-radius: 50%;
  background: var(--dot);
}

@media (forced-colors: active) {
  svg { background: var(--panel); forced-color-adjust: none; }
  .offer::before { outline: 2px solid var(--panel); forced-color-adjust: none; }
}
