nav { --gap: 0.15rem; }

.thumbnails { display: grid; grid-template-columns: repeat(auto-fill, minmax(min(12rem, 40%), 1fr)); gap: 0.9rem; }

.thumbnail { display: grid; grid-template-columns: 100%; gap: 0.3rem; }
.thumbnail svg { width: 100%; height: auto; border-radius: var(--radius); outline-offset: 2px; }
.thumbnail:hover svg { outline: 2px solid var(--border); }
.thumbnail[aria-current="true"] svg { outline: 3px solid var(--primary); }
