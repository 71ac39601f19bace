.theater {
  display: block;
  width: 100%;
  aspect-ratio: 1200 / calc(440 * var(--stretch));
  user-select: none;
}
