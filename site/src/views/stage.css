.frame { --marker-scale: 1; position: relative; overflow: hidden; border-radius: var(--radius); background: #14181d; }

#stage { display: block; width: 100%; user-select: none; touch-action: none; }

/* Tags and handles would shrink with the picture. */
@media (width < 40rem) {
  .frame { --marker-scale: 1.9; }
}
