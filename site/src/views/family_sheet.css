.family-sheet { width: min(32rem, 100vw); max-width: 100vw }
header { display: flex; align-items: start; justify-content: space-between; gap: 1rem; margin: 0 0 0.4rem }
h2 { margin: 0; font: 700 1.6rem var(--font-heading); overflow-wrap: anywhere }
h3 { margin: 1.7rem 0 0.7rem; font-size: 0.78rem; letter-spacing: 0.06em; text-transform: uppercase; color: var(--muted-foreground) }
.notes { padding: 0.6rem 0.8rem; border-radius: var(--radius); background: var(--lane); color: inherit; white-space: pre-wrap; overflow-wrap: anywhere }

.route { margin: 0 0 1rem; padding: 0.1rem 0 0.1rem 0.8rem; border: 0; border-inline-start: 3px solid var(--accent) }
.route.open { border-color: var(--success-mark) }
h4 { display: flex; justify-content: space-between; gap: 1rem; margin: 0 0 0.3rem; font-size: 1rem; overflow-wrap: anywhere }
h4 span { font-size: 0.85rem; font-weight: 400; color: var(--muted-foreground); white-space: nowrap }
.open h4 span { color: var(--success) }
dl { display: grid; grid-template-columns: 8.5rem 1fr; gap: 0.15rem 0.5rem; margin: 0; font-size: 0.9rem }
dt { color: var(--muted-foreground); font-weight: 400 }
dt, dd { margin: 0; font-size: inherit; line-height: 1.5 }
dd { grid-column: 2 }
.date { white-space: nowrap }
.checklist { display: grid; gap: 0.5rem }
