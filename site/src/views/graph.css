.scroller { overflow-x: auto }
svg { display: block; width: 100%; min-width: 46rem; max-width: none; font-size: 11.5px }
text { fill: var(--muted-foreground) }
.up { text-anchor: end }
.across, .mark { text-anchor: middle }
.mark { fill: var(--foreground); font-weight: 700 }
.grid { stroke: var(--border) }
.axis { stroke: var(--input) }
.now { fill: var(--warning-soft) }

[data-chart=final_action] { --line: var(--chart-1) }
[data-chart=dates_for_filing] { --line: var(--chart-4) }
[data-chart=dates_for_filing] .step line { stroke-dasharray: 0.1 4.5; stroke-width: 3 }
[data-chart=dates_for_filing] .mark { fill: var(--line); font-style: italic }

.step line { stroke: var(--line); stroke-width: 2.5; stroke-linecap: round }
.retreat line { stroke: var(--destructive); stroke-width: 3.5 }
.fan { fill: var(--line); opacity: 0.13 }
.typical { stroke: var(--line); stroke-width: 1.5; stroke-dasharray: 6 5 }

.waiter line { stroke: var(--input) }
.waiter .level { stroke-dasharray: 2 3 }
.waiter text { fill: var(--foreground); font-size: 12.5px }
.waiter.open line { stroke: var(--success-mark) }
.waiter.open text { fill: var(--success); font-weight: 600 }
