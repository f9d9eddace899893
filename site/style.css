@import "stet/look";

@palette { color: #1f4e79; gray: warm }

:root {
  --radius: 0.55rem;
  --font-heading: "Iowan Old Style", Charter, Georgia, "Liberation Serif", serif;
  --font-code: ui-monospace, "DejaVu Sans Mono", monospace;
  --page-width: 84rem;
  --page-margin: clamp(0.8rem, 2.5vw, 2rem);
  --paper: light-dark(#f8f5ee, #110f0c);
  --lane: light-dark(#eee9dd, #1b1814);
  --alarm: light-dark(#b3261e, #8c1d18);
  --card: light-dark(#fff, #25221d);
}

html, body { background: var(--paper) }
main > [role=tabpanel] {
  display: grid; grid-template-columns: minmax(0, 1fr); gap: 0.9rem;
  max-width: var(--page-width); margin-inline: auto; padding: 0.7rem var(--page-margin) 1.2rem;
}
.small-print { margin: 0; padding: 0 var(--page-margin) 2rem; text-align: center; font-size: 0.8rem; color: var(--muted-foreground) }

.panel {
  display: grid; grid-template-columns: minmax(0, 1fr); align-content: start; gap: 0.8rem;
  margin: 0; padding: 1rem 1.2rem 1.2rem;
  border: 1px solid var(--border); border-radius: var(--radius); background: var(--card);
}
.panel > header { display: flex; flex-wrap: wrap; align-items: center; gap: 0.5rem; margin: 0 }
.panel h2 { flex: 1; margin: 0; font: 700 1.35rem var(--font-heading); white-space: nowrap }
.panel tr:not(:hover) { --row-background: var(--card) }
.panel > p { margin: 0 }

.name-link { display: inline; width: auto; padding: 0; font: inherit; color: inherit; text-align: start; white-space: normal; cursor: pointer }
.name-link:hover { background: none; color: var(--primary-text); text-decoration: underline }

.add-row { display: flex; flex-flow: row nowrap; align-items: center; gap: 0.5rem; margin: 0 }
.add-row input { flex: 1; min-width: 0 }
.add-row button { flex: none }

.toasts { overflow-wrap: anywhere }

.settings { display: grid; grid-template-columns: repeat(auto-fit, minmax(min(100%, 21rem), 1fr)); gap: 0.9rem }

/* Whatever takes the focus is scrolled clear of the warning about unsaved changes. */
:is(html, dialog):has(.unsaved) { scroll-padding-top: 7rem }
