@import "stet/look";

@palette { color: #1f4e79; gray: warm }

:root {
  --radius: 0.55rem;
  --font-heading: "Iowan Old Style", Charter, Georgia, "Liberation Serif", serif;
  --page-width: 84rem;
  --page-margin: clamp(0.8rem, 2.5vw, 2rem);
  --paper: light-dark(#f8f5ee, #141619);
  --lane: light-dark(#eee9dd, #1c1f24);
}

body { background: var(--paper) }
main {
  display: grid; grid-template-columns: minmax(0, 1fr); gap: 0.9rem;
  max-width: var(--page-width); margin-inline: auto; padding: 0.7rem var(--page-margin) 3rem;
}
