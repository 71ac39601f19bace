header { display: flex; flex-wrap: wrap; gap: 0 1.2rem; align-items: center; min-height: 2.3rem; }
h1 { margin-inline-end: auto; }
.standing {
  display: flex;
  gap: 1.2rem;
  justify-content: space-between;
  margin: 0;
  color: var(--haze);
  font-size: 1.05rem;
}
.tools { display: flex; justify-content: end; min-width: 8rem; }
.practice-tag { padding-inline: 0.6rem; border-radius: 1rem; background: var(--mint); color: #06302a; }
.winnings { color: var(--gold); }

@media (max-width: 640px) {
  header { column-gap: 0; }
  h1 { font-size: min(1.15rem, 4.5vw); }
  .standing { order: 1; width: 100%; }
}

/* A short window has room for only one row. */
@media (max-height: 639px) and (min-width: 568px) and (max-width: 900px) {
  header { flex-wrap: nowrap; column-gap: 0.6rem; }
  h1 { font-size: 2.6vw; line-height: 1; }
  .standing { order: 0; gap: 0.7rem; width: auto; font-size: 0.9rem; white-space: nowrap; }
  .tools { flex: none; }
}
