svg { display: block; width: 100% }
text { fill: var(--muted-foreground); font-size: 11px; text-anchor: middle }
.mark { text-anchor: end }
.axis { text-anchor: start }
.rule { stroke: var(--hairline) }

.yours { --series: var(--safety) }
.advised { --series: #5ab8ff }
.fixed { --series: #8793a0 }
.stopped { --series: var(--bad) }

.curve { fill: none; stroke: #66727f; stroke-dasharray: 4 3 }
.marker circle { r: 4px; fill: var(--series) }
.marker.advised circle { r: 9px; fill: transparent; stroke: var(--series); stroke-width: 2.5 }
.marker.yours circle { r: 6px }

.stock { fill: none; stroke: var(--series); stroke-width: 1.4; stroke-linejoin: round }
.stock.advised { stroke-width: 1; opacity: 0.7 }
.stock-area { fill: var(--safety); opacity: 0.1 }
.stop { fill: var(--bad); opacity: 0.3 }

@media (max-width: 700px) {
  text { font-size: 16px }
}
