.showing { margin: 0 0.2rem -0.4rem; font-weight: 600 }
.lanes { display: grid; grid-template-columns: repeat(4, minmax(0, 1fr)); gap: 0.9rem }
@media (width < 62rem) { .lanes { grid-template-columns: repeat(2, minmax(0, 1fr)) } }
@media (width < 36rem) { .lanes { grid-template-columns: minmax(0, 1fr) } }

.lane {
  display: flex; flex-direction: column; gap: 0.6rem; margin: 0; padding: 0.7rem;
  border: 0; border-top: 4px solid var(--stage); border-radius: var(--radius); background: var(--lane);
}
[data-lane=waiting] { --stage: var(--input) }
[data-lane=preparing] { --stage: var(--warning-mark) }
[data-lane=eligible] { --stage: var(--success-mark) }
[data-lane=filed] { --stage: var(--chart-1) }

h2 { display: flex; justify-content: space-between; align-items: baseline; margin: 0 0.2rem; font-size: 1.15rem }
.hint { margin: -0.55rem 0.2rem 0; font-size: 0.78rem; color: var(--muted-foreground) }
.count { font: 600 0.85rem var(--font-sans); color: var(--muted-foreground) }

.cards { flex: 1; display: flex; flex-direction: column; gap: 0.6rem; min-height: 3rem; margin: 0; padding: 0; list-style: none }
.cards > :global(li) {
  align-items: start; margin: 0; padding: 0.7rem;
  border: 1px solid var(--border); border-radius: var(--radius); background: var(--card);
  box-shadow: 0 1px 2px rgb(0 0 0 / 0.06);
}
.cards > :global(li:has(.closing)) { border-color: var(--destructive) }

/* The handle sits in the corner, so that it doesn't narrow the card. */
.cards > :global(li) { position: relative }
.cards > :global(li > button) { position: absolute; inset-block-start: 0.45rem; inset-inline-end: 0.3rem }
