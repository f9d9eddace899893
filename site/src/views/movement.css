.movement { display: inline-flex; align-items: center; gap: 0.2rem; font-size: 0.78rem; color: var(--muted-foreground); white-space: nowrap }
.up { color: var(--success) }
.down { color: var(--destructive); font-weight: 600 }
