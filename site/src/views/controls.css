.controls { display: flex; flex-wrap: wrap; align-items: center; gap: 8px 20px }
h1 { display: flex; align-items: center; gap: 10px; margin: 0; font-size: 1.2rem }
h1 :global(svg) { color: var(--safety); width: 26px; height: 26px }
.row { --gap: 8px }
select { width: auto }
.transport { margin-inline-start: auto }
.primary { min-width: 7.5em }
time { margin-inline-end: 6px; font-size: 1.7rem; font-weight: 700; font-variant-numeric: tabular-nums; line-height: 1 }

/* The clock and its buttons stay in reach while she reads the charts. */
@media (min-width: 1100px) {
  .controls { position: sticky; top: 0; z-index: 5; margin-block: -12px -8px; padding-block: 12px 8px; background: #0c0f13 }
}

@media (max-width: 700px) {
  .transport { margin-inline-start: 0 }
}
