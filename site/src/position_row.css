.position {
  display: grid;
  grid-template: "gear name chart figures actions" / var(--water-width) minmax(9rem, 1fr) minmax(8rem, 1.1fr) 19rem 8.5rem;
  column-gap: 1.5rem;
  align-items: center;
  margin: 0;
}
.position + .position { background: linear-gradient(var(--border) 0 0) top / 100% 1px no-repeat }
.drawing { grid-area: gear; align-self: stretch }
.name { grid-area: name; padding-block: 0.85rem; overflow-wrap: anywhere }
.name h3 { margin: 0; font-size: 1rem }
.name p { margin: 0 0 0.35rem; color: var(--muted-foreground) }
.doubt { display: block; margin-top: 0.35rem; color: var(--warning) }
.wear { grid-area: chart }
.figures { grid-area: figures; display: grid; grid-template-columns: repeat(3, 1fr); gap: 0.75rem; margin: 0 }
.figures dt { font-size: 0.8rem; font-weight: normal; color: var(--muted-foreground); margin: 0 }
.figures dd { margin: 0; font-weight: 600; font-variant-numeric: tabular-nums; white-space: nowrap }
.actions { grid-area: actions; display: flex; justify-content: end; gap: 0.25rem }

@media (width < 62rem) {
  .position {
    grid-template: "gear name actions" "gear figures figures" "gear chart chart" / var(--water-width) 1fr auto;
    column-gap: 0.85rem;
  }
  .wear { padding-block: 0.5rem 1rem }
}
