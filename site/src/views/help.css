.help { width: min(40rem, 94vw); max-width: none }
h2 { outline: none }
h3 { margin-block: 16px 0 }
p, ol { margin-block: 6px }
li::marker, h3 { color: var(--safety) }
footer { display: flex; justify-content: end }
