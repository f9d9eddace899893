.family-link { display: inline; width: auto; padding: 0; font: inherit; color: inherit; text-align: start; white-space: normal; cursor: pointer }
.family-link:hover { background: none; color: var(--primary-text); text-decoration: underline }
