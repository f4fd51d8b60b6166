.floor { overflow: hidden }
.scroller { overflow-x: auto }
footer { display: flex; flex-wrap: wrap; align-items: center; gap: 6px 14px; padding: 5px 8px 5px 12px; border-top: 1px solid var(--hairline); font-size: 0.86rem }
label { font-size: inherit; white-space: nowrap }
.drop-note { max-width: 16rem; margin: 0; padding: 4px 8px; color: var(--muted-foreground); font-size: 0.86rem; line-height: 1.3; white-space: normal }

/* It has enough lines for every place at once, so that the page doesn't jump as counts come and go. */
.census { display: flex; flex: 1 1 20rem; flex-wrap: wrap; align-content: safe center; gap: 0 12px; height: 2lh; margin: 0; overflow-y: auto; line-height: 1.3 }
.census span:not(.danger) { color: var(--muted-foreground) }

@media (max-width: 1000px) {
  .census { height: 3lh }
}

@media (max-width: 800px) {
  .census { height: 4lh }
}

/* On a phone, whichever way up, the floor keeps a size at which the cards' names are 11px high. */
@media (max-width: 700px), (max-width: 1000px) and (max-height: 500px) {
  .scroller > div { min-width: 1230px }
}
