.dossier { display: grid; gap: 0.5rem; margin: 0; padding: 0; list-style: none; }
li { display: flex; gap: 0.7rem; align-items: center; margin: 0; line-height: 1.25; }
li :global(svg) { flex: none; width: 1.25rem; height: 1.25rem; color: var(--gold); }
small { display: block; color: var(--haze); }
