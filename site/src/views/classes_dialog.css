form { display: grid; grid-template-columns: minmax(0, 1fr) 5.5rem; align-items: end; gap: 0.3rem 0.5rem; }
form p { grid-column: 1 / -1; margin: 0; }
