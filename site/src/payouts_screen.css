.payees { display: grid; grid-template-columns: repeat(auto-fill, minmax(min(22rem, 100%), 1fr)); gap: 1.25rem }
.payees:empty { display: none }
.card { display: flex; flex-direction: column; gap: .5rem }
.card h2 { margin: 0; font-family: var(--font-heading); font-size: 1.25rem }
.card h2 a { color: inherit; text-decoration: none }
.card .list { flex: 1; margin: 0 }
.card footer { display: flex; align-items: center; justify-content: space-between; margin: 0; padding-top: .75rem; border-top: 1px solid var(--border) }
.card .amount { font-size: 1.35rem }
