.toolbar { --gap: 0.4rem; }

.hint { display: flex; flex-wrap: wrap; justify-content: end; align-items: center; gap: 0.4rem; min-height: 2rem; }
.hint p { flex: 1 1 12rem; margin: 0; }

.zoom { position: relative; flex: none; width: 7.5rem; height: 3rem; margin: -0.5rem -0.5rem -0.5rem 0; }

@media (width >= 40rem) {
  .lenses { margin-inline-start: auto; }
}
