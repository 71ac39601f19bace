rect { opacity: 0; animation: burst 2.6s cubic-bezier(0.1, 0.8, 0.3, 1), fade 2.6s; }
.paper-0 { fill: var(--gold); }
.paper-1 { fill: var(--mint); }
.paper-2 { fill: var(--rose); }
.paper-3 { fill: var(--cream); }

@keyframes burst {
  from { translate: 0 0; rotate: 0deg; }
}

@keyframes fade {
  0%, 70% { opacity: 1; }
}

@media (prefers-reduced-motion: reduce) {
  rect { animation: none; }
}
