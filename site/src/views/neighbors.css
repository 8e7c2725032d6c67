ul { display: grid; gap: 0.2rem; margin: 0; padding: 0; list-style: none; }
li { display: flex; align-items: center; gap: 0.3rem; min-height: 2.2rem; margin: 0; }
li div { display: grid; margin-inline-start: 0.3rem; line-height: 1.2; }
