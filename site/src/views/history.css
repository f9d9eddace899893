.cutoff { display: grid; padding-block: 0.2rem; line-height: 1.3 }
.cutoff b { font: 600 0.9rem var(--font-code) }
.both { display: grid; gap: 0.3rem; padding-block: 0.3rem }
.label { font-size: 0.75rem; white-space: nowrap; color: var(--muted-foreground) }
