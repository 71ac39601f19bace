ol { display: grid; gap: 0.4rem; margin: 0; padding-inline-start: 1.3rem; }
li, p { margin: 0; }
strong { color: var(--gold); }
