.gauge { display: grid; place-items: end center; width: 12rem; margin-inline: auto }
.gauge > * { grid-area: 1 / 1 }
.gauge svg { width: 100%; height: auto }
.gauge path { fill: none; stroke-width: 9 }
.gauge .lost { stroke: var(--lost) }
.gauge.unknown .lost { stroke: var(--border) }
.gauge .recovered { stroke: var(--recovered) }
.gauge p { display: grid; justify-items: center; line-height: 1.2 }
.gauge strong { font-size: 1.875rem; font-variant-numeric: tabular-nums }
.statement > header { flex-wrap: nowrap }
