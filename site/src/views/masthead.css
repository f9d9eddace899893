header {
  display: flex; flex-wrap: wrap; align-items: center; gap: 0.3rem 2rem;
  max-width: var(--page-width); margin-inline: auto; padding: 0.7rem var(--page-margin) 0;
}
.name { display: flex; align-items: center; gap: 0.5rem; margin: 0; font: 700 1.2rem var(--font-heading) }
.tools { display: flex; flex-wrap: wrap; align-items: center; gap: 0.4rem; margin-inline-start: auto }
