.picture { display: block; width: 100% }
text { text-anchor: middle }
.caption { fill: var(--muted-foreground); font-size: 11px }

.aisle { fill: none }
.aisle[data-layer="edge"] { stroke: #6e5a1e; stroke-width: 44 }
.aisle[data-layer="surface"] { stroke: #20262e; stroke-width: 41 }
.aisle[data-layer="middle"] { stroke: #39424e; stroke-width: 1.5; stroke-dasharray: 10 12 }

.bay { fill: none; stroke: var(--steel); stroke-dasharray: 5 4 }
.shelf { fill: var(--part); opacity: 0.35 }
.flow-arrow { fill: none; stroke: var(--steel); stroke-width: 2 }

.belt { fill: #2b333e }
.belt.stopped { fill: #7c2a2a }
.rollers { stroke: #66727f; stroke-width: 5; stroke-linecap: round; stroke-dasharray: 0 20 }

.cell { fill: #1b2129; stroke: #2b333e }
.name { fill: var(--part); font-size: 14px; font-weight: 650; text-anchor: start }
.lamp { fill: var(--good) }
.rack { fill: none; stroke: var(--steel); stroke-width: 1.5; stroke-linejoin: round }
.alarm { fill: var(--bad); font-size: 17px; font-weight: 700 }
.starved .cell { fill: #3a1a1c; stroke: var(--bad) }
.starved .lamp { fill: var(--bad); animation: blink 0.8s infinite alternate }

.cart rect { fill: #39424e; stroke: #66727f }
.cart path { stroke: #8793a0; stroke-width: 3 }
.body { fill: var(--safety) }
.seat { fill: #3d3008 }
.tire { fill: none; stroke: #0c0f13; stroke-width: 4; stroke-linecap: round }
.beam { fill: var(--safety); opacity: 0.08 }
.barrier { stroke: var(--bad); stroke-width: 7; stroke-dasharray: 8 3 }

.walker circle { fill: var(--runner) }
.walker path { fill: none; stroke: var(--runner); stroke-width: 3.5; stroke-linecap: round; stroke-linejoin: round }

.bin { fill: #11151a; stroke: var(--part) }
.level { fill: var(--part); opacity: 0.55 }
.ticket { fill: var(--part); stroke: #11151a; stroke-width: 0.75 }
.token text { fill: #11151a; font-size: 9px; font-weight: 750 }
.retiring .ticket { fill: #11151a; stroke: var(--part); stroke-dasharray: 2 2; stroke-width: 1 }
.retiring text { fill: var(--part); text-decoration: line-through }
.token[data-place="lost"] .ticket { stroke: var(--bad); stroke-width: 2.5 }

@keyframes blink { to { opacity: 0.25 } }
@media (prefers-reduced-motion: reduce) { .starved .lamp { animation: none } }
