.columns { --column-width: 15rem; --gap: 2rem; }
h3 { margin-bottom: 0.5rem; }
