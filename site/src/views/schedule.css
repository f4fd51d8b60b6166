.hours { display: grid; grid-template-columns: repeat(8, minmax(0, 1fr)); gap: 3px }
.hour { display: grid; grid-template-columns: auto minmax(0, 1fr); align-items: center; gap: 0 2px; padding: 0 2px 3px 8px; border-radius: 6px; background: var(--panel) }
.hour span { color: var(--muted-foreground); font-size: 0.86rem; font-variant-numeric: tabular-nums }
.current { background: #252d38 }
.past .shares { opacity: 0.35 }
select { min-height: 0; height: 26px; padding: 0 26px 0 4px; border: 0; background-color: transparent; box-shadow: none; font-weight: 600 }
option { background: var(--panel) }

.shares { display: flex; grid-column: 1 / -1; gap: 2px; padding: 2px 6px 4px 0 }
.shares i { flex: 1; height: 4px; border-radius: 2px; background: var(--model); opacity: 0.8 }

.progress { position: relative; height: 5px; margin-top: 4px; border-radius: 3px; background: #1b2129 }
.progress div { position: absolute; height: 100% }
.elapsed { border-radius: 3px; background: #2f7d55 }
.stop { min-width: 2px; background: var(--bad) }

@media (max-width: 1099px) {
  .hours { grid-template-columns: repeat(4, minmax(0, 1fr)) }
}

@media (max-width: 700px) {
  .hours { display: flex; overflow-x: auto }
  .hour { flex: 0 0 165px }
}
