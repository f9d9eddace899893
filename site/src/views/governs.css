.governs {
  display: inline-flex; align-items: center; gap: 0.15rem; padding: 0 0.35rem 0 0.2rem; border-radius: 0.3rem;
  font-size: 0.7rem; font-weight: 600; line-height: 1.5; white-space: nowrap;
  background: var(--accent); color: var(--foreground);
}
