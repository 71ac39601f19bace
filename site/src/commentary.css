.commentary { display: grid; align-content: center; }
.reason { font-size: 0.8rem; line-height: 1.3; }
