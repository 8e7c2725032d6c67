nav { --gap: 0.15rem; }
.file { max-width: 10rem; overflow: hidden; text-overflow: ellipsis; white-space: nowrap; }

.thumbnails { display: grid; grid-template-columns: repeat(auto-fill, minmax(min(12rem, 40%), 1fr)); gap: 0.9rem; }

.thumbnail { display: grid; grid-template-columns: 100%; gap: 0.3rem; }
.thumbnail :is(svg, img) { width: 100%; height: auto; border-radius: var(--radius); outline-offset: 2px; }
.thumbnail:hover :is(svg, img) { outline: 2px solid var(--border); }
.thumbnail[aria-current="true"] :is(svg, img) { outline: 3px solid var(--primary); }
.thumbnail img { aspect-ratio: 1.6; object-fit: contain; background: var(--darkroom); }

.photo .thumbnail { width: 100%; overflow-wrap: anywhere; }
.more { display: grid; place-content: center; justify-items: center; gap: 0.5rem; margin: 0; padding: 0.75rem; }
