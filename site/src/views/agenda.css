.agenda { display: grid; grid-template-columns: repeat(auto-fit, minmax(min(100%, 24rem), 1fr)); gap: 0.9rem }
section { margin: 0; padding: 0.8rem 1rem 0.4rem; border: 1px solid var(--border); border-radius: var(--radius); background: var(--card) }
h2 { display: flex; align-items: center; gap: 0.45rem; margin: 0 0 0.4rem; font-size: 1.1rem }
.urgent h2 { color: var(--destructive) }
p { margin: 0 0 0.5rem; color: var(--muted-foreground) }
ul { max-height: 16rem; overflow-y: auto; margin: 0; padding: 0; list-style: none }
li { display: flex; align-items: center; gap: 0.6rem; margin: 0; padding: 0.35rem 2px; border-top: 1px solid var(--border) }
li > div { flex: 1; display: flex; flex-wrap: wrap; align-items: baseline; column-gap: 0.5rem; min-width: 0; overflow-wrap: anywhere }
small { color: var(--muted-foreground) }
@media print { ul { max-height: none } }
