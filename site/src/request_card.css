.offer, .request { display: flex; flex-flow: row wrap; align-items: end; gap: 1rem 2.5rem; max-width: none }
.offer { border-color: color-mix(in srgb, var(--primary) 45%, var(--border)) }
.offer > .stack { flex: 1 1 18rem }
.needs-answer { border-inline-start: 4px solid var(--warning) }

.terms { display: grid; flex: 2 1 20rem; gap: .35rem; align-self: start }
.terms > .row { align-items: baseline }
.terms h2, .terms h3 { margin: 0 }
.terms h3 { font-family: var(--font-heading); font-size: 1.25rem }
.price { font-family: var(--font-heading); font-size: 1.9rem; font-weight: 600; line-height: 1.2; font-variant-numeric: tabular-nums }
