@import "stet/look";

@palette { color: #f5c132; gray: cool }

:root {
  --font-size: 14px;
  --safety: #f5c132;
  --steel: #4d5866;
  --good: #4fd48a;
  --bad: #ff7070;
  --panel: #151a20;
}

html, body { background: #0c0f13 }

/* Anything that's about one part or one model takes its color from these. */
.part-wheels { --part: #7cc4ff }
.part-motors { --part: #ffa45c }
.part-batteries { --part: #9fe06c }
.part-panniers { --part: #f592d0 }
.part-crates { --part: #b7a2ff }
.model-city { --model: #e9edf2 }
.model-electric { --model: #35d0c5 }
.model-cargo { --model: #f5c132 }

.app { display: grid; grid-template-columns: minmax(0, 1fr); gap: 12px; max-width: 1560px; margin: 0 auto; padding: 12px 16px 40px }
.panel { border: 1px solid #252c35; border-radius: 10px; background: var(--panel) }
.floor { overflow: hidden }
