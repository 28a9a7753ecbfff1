.visit { break-inside: avoid }
.visit h2 { margin: 0 }
.visit ul { list-style: none; margin: 0.75rem 0 0; padding: 0 }
.visit li { display: flex; flex-wrap: wrap; gap: 0.25rem 1rem; margin: 0; padding-block: 0.6rem; border-top: 1px solid var(--border) }
.visit li:last-child { padding-bottom: 0 }
.visit li > div { flex: 1 1 16rem }
.visit small { display: block }
.supply { flex: 0 0 12rem }
aside { align-self: start }

@media print {
  .screen-only { display: none }

  /* A box to tick. */
  .visit li::before { content: ""; width: 1.1rem; height: 1.1rem; border: 1.5px solid }
}
