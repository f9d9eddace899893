.keeping { grid-column: 1 / -1 }
.notice { display: flex; flex-wrap: wrap; align-items: center; gap: 0.1rem 0.7rem; margin: 0 }
.sample { font-size: 0.85rem; color: var(--muted-foreground) }
.sample b { color: var(--foreground) }
