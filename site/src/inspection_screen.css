.sheet { width: 100%; max-width: 46rem; margin-inline: auto }
.near-lift { display: flex; flex-wrap: wrap; align-items: center; gap: 0.5rem 1rem }
.near-lift p { flex: 1 1 18rem; margin: 0 }
.day { max-width: 12rem }
ol { list-style: none; margin: 0; padding: 0; border-top: 1px solid var(--border) }
li {
  display: grid;
  grid-template-columns: 1fr auto 9rem;
  gap: 0.25rem 1rem;
  align-items: center;
  margin: 0;
  padding-block: 0.75rem;
  border-bottom: 1px solid var(--border);
}
li:last-child { border-bottom: 0; padding-bottom: 0 }
li small { display: block; color: var(--muted-foreground) }
output { text-align: end; max-width: 16rem }
li .doubt { color: var(--warning); flex-basis: 100% }
li :global(.field-error) { grid-column: 1 / -1; text-align: end }

/* The figures are typed on a wet deck, so they're large. */
.input input { height: 2.75rem; font-size: 1.25rem; text-align: end; font-variant-numeric: tabular-nums }

@media (width < 40rem) {
  li { grid-template-columns: 1fr 7rem }
  output { grid-area: 2 / 1 / auto / -1; display: flex; flex-wrap: wrap; align-items: center; gap: 0.25rem 0.5rem; max-width: none; text-align: start }
  output:empty { display: none }
}
