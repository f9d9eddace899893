.timeline {
  position: relative; min-width: 22rem; height: 1.6rem;
  border-inline-end: 1px solid var(--input);
  background: linear-gradient(to right, var(--input) 1px, transparent 0) 0 0 / calc(100% / 3) 100%;
}
.years { display: grid; grid-auto-flow: column; grid-auto-columns: 1fr; margin-top: 0.2rem; font-size: 0.75rem }
.years span { padding-left: 0.3rem; border-left: 1px solid var(--input) }
.timeline span { position: absolute }
.lead { inset-block: 0; left: 1px; background: var(--warning-soft) }
.bar { inset-block: 0.4rem; border-radius: 1rem; background: color-mix(in srgb, var(--chart-1) 40%, transparent) }
.bar.open { background: var(--success-mark) }
.bar.closing { background: var(--destructive) }
.bar.fades { border-radius: 1rem 0 0 1rem; mask-image: linear-gradient(to right, black 60%, transparent) }

/* A dot sits in the middle of its month, which is a 36th of the timeline. */
.dot { top: 0.55rem; width: 0.5rem; height: 0.5rem; margin-left: calc(100% / 72 - 0.25rem); border-radius: 50%; background: var(--chart-1) }
.later { right: 0.4rem; font-size: 0.78rem; line-height: 1.6rem; color: var(--muted-foreground) }
