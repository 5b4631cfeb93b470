.chart { display: grid; gap: 0.5rem; margin: 0; font-size: 0.75rem; color: var(--muted-foreground) }
.plot { position: relative; height: 17rem; margin: 0.75rem 0 0 2.5rem }
.gridline { position: absolute; inset-inline: 0; border-top: 1px solid var(--border) }
.gridline span { position: absolute; right: calc(100% + 0.5rem); translate: 0 -50%; white-space: nowrap }

.month-axis { display: grid; grid-auto-flow: column; grid-auto-columns: minmax(0, 1fr); margin-left: 2.5rem }
.month-axis span { display: grid; place-content: start center; justify-items: center; white-space: nowrap }
.month-axis small { font-size: inherit; font-weight: 600; visibility: visible }
@media (max-width: 40rem) {
  .plot { height: 13rem }
  .month-axis:has(:nth-child(7)) span:nth-child(even) { visibility: hidden }
}

.series, .series svg { position: absolute; inset: 0; width: 100%; height: 100%; overflow: visible; pointer-events: none }
.series { transition: opacity 150ms }
.series path { fill: none; stroke: var(--series); stroke-width: 2; stroke-linejoin: round; vector-effect: non-scaling-stroke }
.has-pick .series:not(.picked) { opacity: 0.3 }
.series.picked { z-index: 1 }
.series.picked path { stroke-width: 3 }

/* The clear border makes a dot easier to point at. */
.dot {
  position: absolute; translate: -50% -50%; width: 1.25rem; height: 1.25rem; pointer-events: auto;
  border: 0.375rem solid transparent; border-radius: 50%; background: var(--series) padding-box;
}
.dot:hover { border-width: 0.25rem }

.legend { display: flex; flex-wrap: wrap; justify-content: center; gap: 0.25rem }
.legend button::before { content: ""; width: 1rem; border-top: 3px solid var(--series) }

.series-0 { --series: var(--muted-foreground) }
.series-0 path { stroke-dasharray: 5 5 }
.series-0 .dot:not(:hover) { border-width: 0.5rem }
.legend .series-0::before { border-top: 2px dashed var(--series) }
.series-1 { --series: light-dark(#1a7fc4, #4db1ee) }
.series-2 { --series: light-dark(#dd7716, #f5a04e) }
.series-3 { --series: light-dark(#12937a, #3cc9ab) }
.series-4 { --series: light-dark(#8659d1, #b495f0) }
.series-5 { --series: light-dark(#d2466f, #f283a3) }
.series-6 { --series: light-dark(#7d8f12, #b5c944) }
.series-7 { --series: light-dark(#8c5a3c, #cf9f80) }
.series-8 { --series: light-dark(#2b3f9e, #8c9cf5) }
.series-9 { --series: light-dark(#b33bb0, #e583e2) }
.series-10 { --series: light-dark(#0c9fb8, #52d4e8) }
