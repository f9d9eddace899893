.keeping { grid-column: 1 / -1 }
.notice { display: flex; flex-wrap: wrap; align-items: center; gap: 0.1rem 0.7rem; margin: 0 }
.sample { font-size: 0.85rem; color: var(--muted-foreground) }
.sample b { color: var(--foreground) }
.unsaved {
  position: sticky; top: 0; z-index: 10; justify-content: center; row-gap: 0.4rem; padding-block: 0.5rem;
  border-radius: 0; background: var(--alarm); color: #fff; box-shadow: 0 1px 6px #0005;
}
.unsaved button { background: #fff; color: #8c1d18 }
:global(dialog) > .unsaved { top: -1rem; justify-content: start; margin-bottom: 0.8rem; border-radius: var(--radius) }
