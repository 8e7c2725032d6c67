form { display: grid; grid-template-columns: minmax(0, 1fr) 5.5rem; gap: 0.3rem 0.5rem; }
form button { place-self: end stretch; }
form p { grid-column: 1 / -1; margin: 0; }
