.toolbar { --gap: 0.4rem; }

.hint { display: flex; align-items: center; gap: 0.4rem; min-height: 2rem; }
.hint p { flex: 1; }
