.card { break-inside: avoid }
.card h3, .card ul { margin: 0 }
.card p { margin: 0.5rem 0 0 }
.totals { align-self: start }
