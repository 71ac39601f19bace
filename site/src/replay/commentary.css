/* There's room for the longest clue, so that nothing below it moves when the words change. */
.commentary { display: grid; align-content: center; min-height: 6.6rem; padding-block: 0.5rem; }
.reason { font-size: 0.8rem; line-height: 1.3; }
