@import "stet/look";

@palette { color: #f5c132; gray: cool }

:root {
  --font-size: 14px;
  --safety: #f5c132;
  --steel: #4d5866;
  --runner: #5b9dff;
  --good: #4fd48a;
  --bad: #ff7070;
  --panel: #151a20;
  --hairline: #252c35;
}

html, body { background: #0c0f13 }

/* Anything that's about one part or one model takes its color from these. */
.part-wheels { --part: #7cc4ff }
.part-motors { --part: #ffa45c }
.part-batteries { --part: #9fe06c }
.part-panniers { --part: #f592d0 }
.part-crates { --part: #b7a2ff }
.model-city { --model: #e9edf2 }
.model-electric { --model: #35d0c5 }
.model-cargo { --model: #f5c132 }

.app { display: grid; grid-template-columns: minmax(0, 1fr); gap: 12px; max-width: 1560px; margin: 0 auto; padding: 12px 16px 40px; background: none }
.panel { border: 1px solid var(--hairline); border-radius: 10px; background: var(--panel) }

/* It has a second column only where console.css puts the console in one. */
.desk { display: grid; grid-template-columns: minmax(0, 1fr); grid-auto-columns: clamp(310px, 24vw, 360px); gap: 8px 12px }

/* Otherwise the browser scrolls the page to follow a card or a line of advice as that moves. */
.desk { overflow-anchor: none }

.charts { display: grid; grid-template-columns: repeat(auto-fit, minmax(min(100%, 420px), 1fr)); gap: 12px }
.charts > section, .ledger { padding: 12px 16px }
.panel > h2 { margin: 0 0 8px; font-size: 1.05rem }

.legend { display: flex; flex-wrap: wrap; gap: 2px 16px; margin: 4px 0 0; color: var(--muted-foreground); font-size: 0.86rem }
.legend span::before { content: "●"; margin-inline-end: 5px; color: var(--series) }

/* The table would right-align these columns, since it sorts them as numbers. */
.ledger :is(th, .from-start) { text-align: start }
.ledger th :is(div, button) { flex-direction: row; justify-content: start }
