@import "stet/look";

@palette { color: #1f4e79; gray: warm }

:root {
  --radius: 0.55rem;
  --font-heading: "Iowan Old Style", Charter, Georgia, "Liberation Serif", serif;
  --paper: light-dark(#f8f5ee, #141619);
  --lane: light-dark(#eee9dd, #1c1f24);
}

body { background: var(--paper) }
main { display: grid; grid-template-columns: minmax(0, 1fr); gap: 1.1rem; max-width: 84rem; margin-inline: auto; padding: 1.1rem clamp(0.8rem, 2.5vw, 2rem) 3rem }
