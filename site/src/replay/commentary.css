.commentary { display: grid; align-content: center; min-height: 4.4rem; padding-block: 0.5rem; }
