header {
  display: flex; flex-wrap: wrap; align-items: center; gap: 0.3rem 2rem;
  max-width: var(--page-width); margin-inline: auto; padding: 0.7rem var(--page-margin) 0;
}
.name { display: flex; align-items: center; gap: 0.5rem; margin: 0; font: 700 1.2rem var(--font-heading) }
.tools { display: flex; flex-wrap: wrap; align-items: center; gap: 0.4rem; margin-inline-start: auto }
header :global([role=tablist]) { margin: 0; border: 0; box-shadow: none }
@media (width < 56rem) {
  header { column-gap: 0.5rem }
  header :global([role=tablist]) { order: 1; flex-basis: 100% }
}
@media (width < 36rem) { .name { flex: 1; font-size: 1rem; line-height: 1.1 } }
