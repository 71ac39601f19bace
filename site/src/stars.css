.stars { display: inline-flex; gap: 0.1em; }
.earned, .unearned { width: 1em; height: 1em; }
.earned { color: var(--gold); fill: currentColor; }
.unearned { color: #7a5f94; }
