.report { width: min(44rem, 94vw); max-width: none }
hgroup { outline: none }
h2 { font-size: 1.6rem }
.results { display: grid; grid-template-columns: repeat(3, 1fr); gap: 8px }
.results div { padding: 8px 12px; border-radius: 8px; background: #1d242d }
.results div:first-child { box-shadow: inset 0 0 0 1px var(--safety) }
dt { color: var(--muted-foreground); font-size: 0.86rem }
dd { margin: 0 }
b { font-size: 1.35rem }
footer { display: flex; flex-wrap: wrap; justify-content: end; gap: 8px }
