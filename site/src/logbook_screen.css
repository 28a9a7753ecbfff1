.log { list-style: none; padding: 0; margin-block-end: 0 }
.log li {
  display: grid;
  grid-template-columns: auto 1fr auto;
  gap: 0 0.75rem;
  align-items: baseline;
  margin: 0;
  padding-block: 0.6rem;
  border-bottom: 1px solid var(--border);
}
.log p { margin: 0; overflow-wrap: anywhere }
.log small, .log :global(svg) { color: var(--muted-foreground) }
.log :global(svg) { translate: 0 0.15em }

@media (width < 40rem) {
  .log small { grid-area: 2 / 2 }
}
