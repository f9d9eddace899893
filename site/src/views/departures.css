.departures {
  --secondary: #2a3446; --accent: #36425a;
  display: grid; gap: 1rem; margin: 0; padding: 1.1rem 1.3rem 1.2rem;
  border: 1px solid #26303f; border-radius: calc(var(--radius) * 1.5);
  background: linear-gradient(160deg, #182335, #0f1622); color: var(--foreground);
}
.top { display: flex; flex-wrap: wrap; justify-content: space-between; align-items: start; gap: 0.6rem 1rem }
hgroup { flex: 1 1 22rem; margin: 0 }
h1 { margin: 0; font-size: clamp(1.45rem, 3vw, 2rem) }
hgroup p { margin: 0.25rem 0 0; color: #b9c3d3 }

.controls { display: grid; justify-items: end; gap: 0.3rem }
.controls .row { --gap: 0.4rem }
.stepper { display: flex; flex-wrap: wrap; align-items: center; gap: 0.25rem }
.stepper output { min-width: 8.2rem; text-align: center; font-weight: 600 }

.tiles { display: grid; grid-template-columns: repeat(auto-fill, minmax(10.5rem, 1fr)); gap: 1rem 1.2rem; margin: 0; padding: 0; list-style: none }
.tiles:empty { display: none }
.tile { display: grid; align-content: start; gap: 0.25rem; margin: 0; min-width: 0 }
.chart { display: grid; gap: 0.25rem; min-width: 0 }
.chart + .chart { margin-top: 0.45rem }
.label { display: flex; flex-wrap: wrap; align-items: center; justify-content: space-between; column-gap: 0.3rem; min-height: 1.2rem }
.tile button { justify-self: start; font-size: 0.8rem; font-weight: 600; letter-spacing: 0.03em; overflow-wrap: anywhere }
.tile small { font-size: 0.78rem; color: #9aa6b8 }
.tile small.danger { color: var(--destructive); font-weight: 600 }

.flaps { display: grid; grid-auto-flow: column; grid-auto-columns: 1fr; gap: 2px; perspective: 20rem }
.flaps span {
  height: 2.15rem; border-radius: 3px; text-align: center; color: #ffcf6b;
  font: 700 1.25rem/2.15rem var(--font-code);
  background: linear-gradient(#2a3446 calc(50% - 0.5px), #0b1019 0 calc(50% + 0.5px), #222b3b 0);
}
.flaps span:nth-child(n + 3):nth-child(-n + 5) { color: #fff6e3 }
.idle .flaps span:nth-child(n) { font-weight: 400; color: #9aa6b8 }
@media (prefers-reduced-motion: no-preference) { .flaps span { animation: flip 0.28s ease-out backwards } }
@keyframes flip { from { transform: rotateX(90deg) } }

@media (width < 36rem) {
  .departures { padding: 0.9rem }
  .controls { flex: 1; justify-items: center }
  .stepper { justify-content: center }
  .tiles { grid-template-columns: repeat(2, minmax(0, 1fr)); gap: 0.8rem }
}
@media print { .departures, .departures * { background: none !important; color: black !important } }
