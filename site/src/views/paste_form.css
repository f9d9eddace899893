.paste-form { width: min(40rem, calc(100vw - 2rem)) }
textarea { min-height: 10rem; max-height: 45vh; font-family: var(--font-code); white-space: pre }
.target { align-items: end; column-gap: 1.2rem }
.governs { margin-bottom: 0.5rem }
