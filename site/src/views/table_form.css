.table-form { width: min(40rem, calc(100vw - 2rem)) }
form { gap: 0.55rem }
.field { display: grid; grid-template-columns: 19rem minmax(0, 1fr); align-items: center; gap: 0.2rem 0.8rem }
.field label { display: flex; justify-content: space-between; align-items: center; gap: 0.5rem; overflow-wrap: anywhere }
.field input { flex: none; width: 9rem; font-family: var(--font-code); text-transform: uppercase }
.reading { display: flex; flex-wrap: wrap; align-items: center; column-gap: 0.6rem; margin: 0; font-size: 0.85rem }
.preview { min-height: 5.6rem; margin-top: 0.4rem; padding: 0.7rem 0.9rem; border-radius: var(--radius); background: var(--lane); font-size: 0.9rem }
.preview p { margin: 0.15rem 0 0 }
@media (width < 40rem) {
  .field { grid-template-columns: minmax(0, 1fr) }
  .reading { justify-content: end; min-height: 1.3rem }
}
