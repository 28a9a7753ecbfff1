.chart { height: 21rem; padding: 1.5rem 1.25rem 1.75rem 2.5rem }
.chart.small { height: 4.25rem; padding: 0 }
svg { display: block; width: 100%; height: 100%; overflow: visible }
text { fill: var(--muted-foreground); font-size: 0.8rem; font-variant-numeric: tabular-nums }

.grid { stroke: var(--border) }
.too-thin { fill: var(--destructive-soft) }
.discard { stroke: var(--destructive) }
.discard-label { fill: var(--destructive) }
.today { stroke: var(--muted-foreground); stroke-dasharray: 1 3 }
.lift { stroke: var(--muted-foreground) }
.lift-label { fill: var(--foreground); font-weight: 600 }
.measured { stroke: var(--primary-text); stroke-width: 2 }
.inspection { fill: var(--primary-text) }

.projection { color: var(--success) }
.projection.unsteady { color: var(--muted-foreground) }
.projection.falls-short { color: var(--destructive) }
.projection line { stroke: currentColor; stroke-width: 2; stroke-dasharray: 5 4 }
.projection circle { fill: var(--background); stroke: currentColor; stroke-width: 2 }
.projection text { fill: currentColor; font-weight: 600 }

@media (width < 40rem) {
  .chart { height: 16rem }
}
