.above { display: flex; flex-wrap: wrap; align-items: center; gap: 8px; margin-bottom: 8px }
.legend { margin-inline-start: auto }
.ticket { padding: 1px 6px; border-radius: 3px; background: var(--part); color: #11151a; font-size: 0.86rem }

.trip { display: flex; align-items: center; gap: 10px }
.trip span { flex: 0 0 3.6rem; font-variant-numeric: tabular-nums }
.legs { display: flex; flex: 1; gap: 1px }
.legs i { height: 10px; border-radius: 2px; background: var(--series) }

.leg-post { --series: #66727f }
.leg-pouch { --series: #35d0c5 }
.leg-store { --series: #e9edf2 }
.leg-dock { --series: #ff7070 }
.leg-train { --series: var(--safety) }
.leg-runner { --series: var(--runner) }
