.stations { display: grid; grid-template-columns: repeat(auto-fit, minmax(170px, 1fr)); gap: 8px }
.tile { display: grid; gap: 5px; align-content: start; grid-template-columns: minmax(0, 1fr); padding: 8px 9px 10px; border-top: 3px solid var(--part) }
header { display: flex; align-items: center; justify-content: space-between }
h2 { margin: 0; color: var(--part); font-size: 1.05rem }
p { margin: 0 }
.stepper { display: flex; gap: 4px }

/* No line wraps, so that a longer number can't move a button. A touch screen's text wouldn't fit. */
p, dl, small { white-space: nowrap }
.count, dl { font-size: 14px }

.count { display: flex; justify-content: space-between; color: var(--muted-foreground) }
.count b { color: var(--foreground); font-size: 1.45rem; line-height: 1 }
.short, .short b { color: var(--safety) }
.sum, dt { color: var(--muted-foreground); font-size: 11px }
.sum { cursor: help }

.pips { display: flex; gap: 3px }
.pips i { flex: 0 1 18px; height: 13px; border: 1px solid var(--part); border-radius: 2px; font: 700 10px/11px var(--font-sans); text-align: center }
.pips .held { background: var(--part) }
.pips .spare { background: repeating-linear-gradient(135deg, var(--part) 0 1px, transparent 1px 4px) }
.pips .wanted { border: 1px dashed var(--safety) }
.pips .overdue { border-color: var(--bad); background: var(--bad); color: #11151a }

svg { display: block; width: 100%; height: 37px }
path { vector-effect: non-scaling-stroke }
.area { fill: var(--part); opacity: 0.16 }
.line { fill: none; stroke: var(--part); stroke-width: 1.25 }
.starving { stroke: var(--bad); stroke-width: 2 }
.verdict { font-size: 0.9rem; font-weight: 600 }

dl { display: flex; justify-content: space-between; gap: 4px; margin: 0; padding-top: 5px; border-top: 1px solid var(--hairline) }
dd { margin: 0; font-variant-numeric: tabular-nums }

.runner { display: grid; gap: 2px; text-align: center }
.runner small { margin-inline: -8px; color: var(--muted-foreground); font-size: 11px }
