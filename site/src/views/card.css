.family { display: grid; gap: 0.45rem; min-width: 0; flex: 1; font-size: 0.85rem }
h3 { margin: 0; padding-inline-end: 1.5rem; font-size: 1.08rem; overflow-wrap: anywhere }
p { margin: 0 }
.standing { font-weight: 600; overflow-wrap: anywhere }

.flag {
  display: flex; align-items: center; gap: 0.35rem; justify-self: start;
  padding: 0.12rem 0.45rem; border-radius: 0.3rem;
  font-size: 0.78rem; background: var(--secondary); color: var(--muted-foreground);
}
.flag.danger { background: var(--destructive-soft); color: var(--destructive); font-weight: 600 }
.flag.warning { background: var(--warning-soft); color: var(--warning); font-weight: 600 }

.routes { display: grid; gap: 0.4rem; margin: 0; padding: 0.5rem 0 0; list-style: none; border-top: 1px dashed var(--border) }
.routes li {
  display: flex; flex-wrap: wrap; justify-content: space-between; column-gap: 0.5rem;
  margin: 0; padding-inline-start: 0.5rem; border-inline-start: 3px solid var(--accent);
  font-size: 0.8rem; line-height: 1.35;
}
.routes b { font-weight: 600; overflow-wrap: anywhere }
.routes small { flex-basis: 100%; color: var(--muted-foreground); font-size: 0.75rem }
.distance { color: var(--muted-foreground); font-variant-numeric: tabular-nums }
.routes .open { border-color: var(--success-mark) }
.open .distance { color: var(--success) }

.papers { display: flex; align-items: center; gap: 0.5rem; color: var(--muted-foreground); font-size: 0.75rem; white-space: nowrap }
.papers progress { flex: 1; min-width: 0; height: 0.3rem }
