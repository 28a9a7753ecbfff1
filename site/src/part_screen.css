.wear { display: grid; gap: 2rem; margin-block-start: 1.5rem }
.wear > section { margin: 0; padding-block-start: 0.75rem }

@media (width >= 56rem) {
  .wear { grid-template-columns: minmax(0, 1fr) 22rem }
}
