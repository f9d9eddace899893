.cutoff { display: grid; padding-block: 0.2rem; line-height: 1.3 }
.cutoff b { font: 600 0.9rem var(--font-code) }
