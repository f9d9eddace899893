.choices { --gap: 0.35rem }
#pace { display: grid; gap: 0.3rem }
#pace p { margin: 0 }
.key { display: flex; flex-wrap: wrap; gap: 0.2rem 1.4rem; margin: 0; padding: 0; list-style: none; font-size: 0.8rem; color: var(--muted-foreground) }
.key li { display: flex; align-items: center; gap: 0.4rem; margin: 0 }
.key li::before { content: ""; flex: none; width: 1.3rem }
.cutoff::before { border-top: 3px solid var(--chart-1) }
.cutoff[data-chart=dates_for_filing]::before { border-top: 3px dotted var(--chart-4) }
.retreat::before { border-top: 3px solid var(--destructive) }
.range::before { height: 0.8rem; background: var(--chart-1); opacity: 0.2 }
.waiter::before { border-top: 2px dotted var(--input) }
