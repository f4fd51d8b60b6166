.console { display: flex; flex-direction: column; gap: 10px; padding: 12px 14px }
p, dl, dd, ul { margin: 0 }
small { display: block; color: var(--muted-foreground); font-size: 0.86rem; line-height: 1.3 }

.score { display: grid; grid-template-columns: 2fr 3fr; gap: 12px }
.score dt { color: var(--muted-foreground); font-size: 0.86rem }
.score b { font-size: 2.1rem; font-variant-numeric: tabular-nums; line-height: 1.1 }

.headline { display: flex; align-items: center; gap: 8px; padding: 9px 10px; border-radius: 8px; background: #14291f; color: var(--good); font-weight: 600 }
.headline.warned { background: #332a0e; color: var(--safety) }
.headline.stopped { background: #421b1e; color: #ff9c9c }
.standstill { margin-top: -5px; padding: 0 10px; color: var(--muted-foreground); font-size: 0.86rem; line-height: 1.3 }

.advice { flex: 1 1 auto; min-height: 0; overflow-y: auto }
ul { display: grid; gap: 6px; padding: 0; list-style: none }
.advice li { display: flex; align-items: center; justify-content: space-between; gap: 10px; margin: 0; padding: 7px 8px 7px 10px; border-inline-start: 3px solid var(--part, var(--safety)); border-radius: 6px; background: #1d242d }
li button { flex: none }
.missing strong { color: var(--bad) }
.calm { padding: 24px 16px; text-align: center }

/* A touch screen shows no scroll bar, so this says when there's advice below. */
.advice::after { content: "More below" / ""; position: sticky; bottom: 0; display: block; width: fit-content; margin: -1lh auto 0; padding: 0 10px; border-radius: 6px 6px 0 0; background: var(--steel); font-size: 11px; opacity: 0; pointer-events: none; animation: until-the-end linear; animation-timeline: scroll() }
@keyframes until-the-end { from, 95% { opacity: 1 } }

.briefing { display: grid; align-content: start; gap: 8px; padding: 4px 2px 14px }
.briefing h2 { margin: 0; font-size: 1.3rem }

/* The log gives up its room before the advice does. */
.logbook { flex: 0 100 auto; min-height: 3.4rem; max-height: 12rem; margin: 0; padding: 8px 0 0; overflow-y: auto; border-top: 1px solid var(--hairline); font-size: 0.86rem; list-style: none }
.logbook li { display: flex; gap: 8px; margin: 0 0 2px }
.logbook span { color: var(--muted-foreground); font-variant-numeric: tabular-nums }
.tone-good { color: var(--good) }
.tone-bad { color: var(--bad) }

footer { display: grid; gap: 10px; padding-top: 10px; border-top: 1px solid var(--hairline); white-space: nowrap }
.train { display: flex; align-items: center; gap: 4px }
.train div { flex: 1; min-width: 0 }

/* The console's height never depends on what it says, so that the buttons below stay put. */
.console { height: 41rem; contain: size }

/* Across a tablet the footer fits on one row, so the console can be shorter. */
@media (801px <= width < 1260px) {
  .console { height: 34rem }
  footer { grid-template-columns: minmax(0, 1fr) 19rem auto; align-items: center; column-gap: 32px }
}

/* Here it stands beside the floor and the tiles, and takes its height from them. */
@media (width >= 1260px) {
  .console { grid-area: 1 / 2 / span 2; height: auto }
}
