ol { display: grid; grid-template-columns: repeat(auto-fit, minmax(min(100%, 16rem), 1fr)); gap: 0.9rem; margin: 0; padding: 0; list-style: none }
li { display: grid; grid-template-rows: auto 1fr auto; justify-items: start; gap: 0.7rem; margin: 0; padding: 1rem; border-radius: var(--radius); background: var(--paper); counter-increment: step }
h3 { display: flex; align-items: center; gap: 0.4rem; margin: 0 }
h3::before { content: counter(step) "." }
.done h3 { color: var(--success) }
p { margin: 0; color: var(--muted-foreground) }
