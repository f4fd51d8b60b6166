.frame, .wheel, .stand { fill: none; stroke-linecap: round; stroke-linejoin: round }
.frame { stroke: var(--model); stroke-width: 3 }
.wheel { stroke: var(--part); stroke-width: 2.5 }
.stand { stroke: var(--steel); stroke-width: 2 }
.fitting { fill: var(--part) }
