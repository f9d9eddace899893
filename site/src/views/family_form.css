.family-form { width: min(34rem, calc(100vw - 2rem)) }
.place { display: grid; grid-template-columns: minmax(0, 1fr) minmax(0, 1fr) auto; align-items: end; gap: 0.5rem; width: 100% }
.another { justify-self: start; align-self: start }
