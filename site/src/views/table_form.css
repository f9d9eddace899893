.table-form { width: min(54rem, calc(100vw - 2rem)); max-width: none }
.table-form :global(form) { gap: 0.55rem }
.for-all { --gap: 0.4rem; font-size: 0.9rem }
.queue {
  display: grid; grid-template-columns: minmax(0, 1fr) 13.5rem 13.5rem 10rem; align-items: start; gap: 0.2rem 0.8rem;
  padding-top: 0.55rem; border-top: 1px solid var(--border);
}
.queue > b { padding-top: 0.45rem; font-size: 0.9rem; font-weight: 600; overflow-wrap: anywhere }
.headings { border: 0; font-size: 0.8rem; font-weight: 600; color: var(--muted-foreground) }
.field { display: grid; grid-template-columns: minmax(0, 1fr); gap: 0.15rem }
.field small { display: none; color: var(--muted-foreground) }
.field input { font-family: var(--font-code); text-transform: uppercase }
.reading { display: flex; flex-wrap: wrap; align-items: center; column-gap: 0.5rem; min-height: 1.3rem; margin: 0; font-size: 0.8rem }
.reading button { max-width: 100%; font-size: inherit; text-align: start; white-space: normal }
.preview { min-height: 5.6rem; margin-top: 0.4rem; padding: 0.7rem 0.9rem; border-radius: var(--radius); background: var(--lane); font-size: 0.9rem }
.preview p { margin: 0.15rem 0 0 }
@media (width < 52rem) {
  .queue { grid-template-columns: repeat(2, minmax(0, 1fr)) }
  .queue > b, .choice { grid-column: 1 / -1 }
  .choice { grid-template-columns: auto minmax(0, 1fr); align-items: center; gap: 0.6rem }
  .headings { display: none }
  .field small { display: block }
}
